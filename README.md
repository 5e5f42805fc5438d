# The Pulsing Slime

A dish of yellow slime mold to pinch, drag, cut and feed. Its veins squeeze in slow waves and pump
fluid back and forth between oat flakes. Busy veins thicken, and idle ones fade.

    stet run --watch    # serves it at http://127.0.0.1:8080, and needs Node 22.15 or later
    stet test           # the page tests need Chromium
    stet prove

It's written in Stet, whose pages are experimental. This one has only been tried in Chromium.

## Using it

- **Pinch** (P): press a vein and its neighbors bulge. Drag to stretch it. Hold on for ten seconds
  or so, and the web rebuilds itself around your finger. Several fingers work at once.
- **Cut** (C): click to snip one vein, or swipe across many. Each separate piece gets a numbered tag.
- **Feed** (F): click to drop an oat flake, or to take one away.
- **Look** (L): move the lens to a junction, and see what flows in and out.

Time can be paused, or run four times as fast. Besides the wild dish, there are two after real
experiments: a maze (Nakagaki and others, 2000) and the cities around Tokyo (Tero and others, 2010).
With a keyboard, tab to the dish, move with the arrows, and hold Space to press.

## What's proved

The veins are held in one type, `Web` in site/src/web.stet, and can only be changed through it.
A proof says nothing about a call that panics.

- **What enters a junction equals what leaves it,** exactly, even at a flake or just after a cut.
  Flows are whole numbers. A floating-point solver proposes them, and proved code balances them,
  leaving alone a proposal that's already sound. That the solver's flows are physically right, and
  need only their rounding mended, is only tested.
- **A cut vein carries nothing,** from the moment that it's cut. Which veins a swipe hits is only
  tested.
- **Veins grow or shrink by their recent flow.** Each time the web carries fluid, a vein's recent
  flow moves toward what passed through its middle. The vein then thickens if that's more than its
  width needs and thins if it's less, between a least and a greatest width. One that carries nothing,
  and has no recent flow, always thins toward that least width. How fast is only tested.
- **The count of pieces is the number of groups that living veins join together.** That the page
  shows this number, tags each piece and draws just the living veins is only tested.

## What's only tested

The waves, the bulge, the detour around a held pinch, the elastic, foraging, healing and the two
experiments. So are the gestures, including interrupted ones and random mixes by two fingers, and
the lens's figures and arrows. Page tests read the figures and the canvas back in Chromium.

## Where the brief was silent

- A pinch spreads as it's held, and the ring around it throbs harder, which draws trunks toward it.
- Dragging doesn't tear a vein, and doesn't change the flow beyond what the pinch does.
- A wound heals after 20 seconds of the dish's time, and the slime can then grow back across it.
- Only a cut makes more pieces. The slime never withers a vein that holds it together.
- Idle veins near food stay as faint threads, which count as connections. Those far from food
  vanish, and a slime with no food dies.
- A dish holds up to 24 flakes, which are never used up. One can't be dropped right beside another,
  or where the slime could never get to it.
- The page starts paused for someone who has asked for reduced motion. Nothing is saved.
- It's a toy. The sizes are roughly a real slime's, but its pulse and growth are far quicker.

## The code

| Files in site/src | What they do |
|-|-|
| vein, flow, wall, pieces, web | The rules, and their proofs |
| agar, pulse, muscle, pinch, hydraulics, equations, vigor, creep, dish | The organism |
| layout, scene | The three dishes |
| geometry, elastic, figure, wounds, lens, lab | Its shape on the screen, and gestures |
| bench, keyboard | The page's state |
| app, stage, controls, readings, paint_* | Views and painting |

The page uses Stet's look, icons, toasts and shortcuts. It leaves out extra/gestures, which merges
fingers into one pan or zoom, since here each finger holds a vein of its own. It leaves out tooltips
too, since a hint that's always shown also works on a touch screen.
