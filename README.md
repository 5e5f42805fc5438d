# The Pulsing Slime

This page gives you a dish of yellow slime mold to pinch, drag, cut and feed. The slime is a single
organism, shaped like a net. Its veins squeeze in slow waves, and pump fluid back and forth between
oat flakes. Busy veins thicken and idle ones fade, so the web reshapes itself around what you do.

It's a toy for anyone who's curious about nature. The dish is 10 cm across, and the sizes are
roughly a real slime's, but the pulse and the growth are far quicker.

## Starting it

You need Stet, and Node 22.15 or later. Run this, and open http://127.0.0.1:8080.

    stet run --watch

Stet's pages are experimental, and this one has only been tried in Chromium.

For a first experiment, cut the slime in two and watch it heal:

1. Click **Cut**, and swipe down the middle of the dish, from rim to rim.
2. Look at the count. It has gone from "1 piece" to "2 pieces", or more if you chipped off a scrap.
3. Click **Fast**, and watch the red scratch fade. Within ten seconds, threads have grown across the
   gap, and it's "1 piece" again.

## What is proved, and what is only tested

The rules below that are marked **Proved** hold whatever you do. They cover the flow at junctions,
the growth of veins, the count of pieces, and much of what each tool does. The proofs are about the
dish as the program holds it, and say nothing about a call that panics. No rule rests on a check at
run time.

Every other rule is at most tested. These things are only tested, even for a proved rule:

- The page draws just the living veins, at their widths, and shows the right counts, tags, marks,
  figures and messages.
- A press starts the right gesture, hits the right veins or wall, and puts a wall or a patch in the
  right place.
- The program can tell whether two lines cross.
- The dish's time keeps pace with the clock.

## The rules

The dish's time passes in *ticks*, twenty to a second. Veins can only grow along *tracks*, which are
fixed, unseen lines between junctions. A *wound* is a track that has been cut.

### Flow and growth

- **Proved:** What enters a junction equals what leaves it, exactly, even at a flake or just after a
  cut. The lens's two figures are those sums. A solver estimates the flows, and proved code corrects
  each by no more than the estimate is out at that junction. That the estimate is up to date,
  physically right and out by only rounding is only tested.
- Fluid isn't kept within veins, so its total isn't fixed. A little seeps out of them, and a vein
  that grows or shrinks takes none from the others and gives none back.
- **Proved:** In each tick, a vein's recent flow moves toward what passed through its middle. The
  vein then thickens if that's more than its width needs, and thins if it's less, between a least
  and a greatest width. One that carries nothing, and has no recent flow, always thins toward the
  least. How much flow a width needs, and how fast it changes, are only tested.
- **Proved:** No vein withers away while it's over 0.1 mm wide at rest, or has more recent flow than
  it needs.
- Idle veins near food stay as faint threads, which count as connections. Those far from food
  vanish, and a slime with no food dies, unless a pinch is held on it.

### Pieces

- **Proved:** The count of pieces is the number of groups that living veins join together. Each
  group has just one of its own junctions picked for a tag.
- When there are several pieces, each gets a numbered tag. Tags lean apart where they're crowded,
  and only overlap if there's no room nearby.
- **Proved:** Only a cut, a wall or a dab raises the count. Passing time never does, and pinching,
  dragging, feeding and looking change no vein by themselves.
- The slime never withers a vein that holds it together, even in a tick when another piece dies or
  two others meet. Veins that swell over one another don't join.

### Pinch

Press a vein, and its neighbors bulge. Drag to stretch it. Hold on for ten seconds or so, and the
web rebuilds itself around your finger.

- A pinch spreads as it's held, and the ring around it throbs harder, which draws trunks toward it.
- It's only felt along living veins, so not across a wound or a wall, even under the fingertip. It
  can go round a wall's end, and a press right beside a wall may catch a vein on the far side.
- A vein that's pinched beside a flake can give up more than it holds, but never half a veinful
  more. It's drawn flat, and refills once it's let go.
- Dragging changes only the picture, and doesn't tear a vein. A pinch takes along all that it
  flattens and the ring around that, for up to 2.6 cm, and the web stretches behind. What two
  pinches could both take goes with the nearer fingertip. The rim squashes what's pushed against it.
- A dragged vein is lifted, so it passes over walls and other veins, and joins none of them. The
  veins that a pinch passes over are dimmed near it.
- Nothing leaps to a fingertip. A ring that's left out of place glides in, which can take half a
  second, as after a drag that began while paused, or when a wound heals under the finger.
- A stretched web that grows onto a flake plucks it off the agar.
- Nothing bulges while time is paused, so a pinch that's begun then only stretches its vein, and
  dims nothing.

### Cut

Click to snip one vein, or swipe across many.

- **Proved:** A cut vein carries nothing, from the moment that it's cut. Every other vein stays,
  with the same resting width. Putting the blade down cuts at most one.
- A cut reroutes the flow in its piece at once, even while time is paused.
- A swipe from rim to rim through the slime splits it, whether it's still, springing back or being
  dragged. A vein that slips under the blade is cut at the blade's next move.
- **Proved:** A wound lasts just 20 seconds of the dish's time, from when it was last cut.
- The slime can grow back across a wound once it has healed.
- A cut through a flake can part the slime from it, and so starve it.

### Feed

Click to drop an oat flake, or to take one away. Flakes are never used up, and can be laid out when
there's no slime.

- **Proved:** A new flake appears within 6 mm of the click. No wall or coast crosses the straight
  line from the click to where it appears, or to where it then rests. A click on the dish that
  neither adds a flake nor takes one away is refused.
- It goes on the nearest junction that's in plain view of the click, or on a further one if that
  keeps all of it clear of your walls. In a cramped spot, it may overlap a wall and be walled off.
- One that's dropped on a dragged web springs back with it, and so may come to rest more than 6 mm
  away. The slime or a wall can later shift a flake by a millimeter or two, which the proof doesn't
  follow.
- It's refused with a message if the dish already holds 24 flakes, right beside another flake, and
  in the sea. It's also refused where it has no junction to go on, as in a tiny pen, or where a drag
  has pulled them all away. It's dropped anywhere else, even where your walls shut the slime out.

### Wall

Drag to draw a wall, or click one of yours to take it away.

- One stroke is one wall, 1.4 mm thick, which is laid as you go and may cross any wall or coast.
  Nothing is laid beyond the rim, and it's still one wall if the stroke comes back.
- A stroke ends by itself once it has laid 40 cm, or if another finger clicks its wall away.
- A click within 3 mm takes away the whole of the nearest wall, or of the newest on a tie. The
  maze's walls and the coast stay. An interrupted press removes nothing, and an interrupted stroke
  keeps what it drew.
- **Proved:** A dish holds at most 40 of your walls. One is refused just when it would be the 41st,
  and then cuts nothing. The page gives a message.
- A wall at once cuts every vein that it crosses or grazes, even while paused, and a finger that
  holds one lets go. It cuts veins where they rest, and not where they've been dragged.
- **Proved:** Nothing grows or flows along a track that crosses one of your walls, for as long as
  that wall stands. That the maze's walls and the coast do the same is only tested.
- A wall shuts every track within 0.8 mm of its center line. No scent crosses it, though one can go
  round its end, and no resting vein is drawn across it. Veins beside it move aside by a millimeter
  or so, and swell no further than that line.
- So a narrow gap may look open and be shut. **Leave 12 mm** of bare agar, which is about three
  flakes. That was open in every one of 30,000 random corridors 6 cm long. A short doorway is nearly
  always open at 8 mm.
- **Proved:** A wall leaves no wound. Laying one or taking one away changes no flake, nor how long a
  wound has left. Time alone changes no wall.
- **Proved:** A flake is listed as *walled off* just when you have a wall, there's slime, and no
  open tracks lead from the flake to any of it. So one that's penned with some slime isn't, and nor
  is one that the slime is on. Which tracks are open is only tested, and a wound shuts none.
- Each walled-off flake is marked and counted at once, even while paused.

### Dab

Press to put down one patch of fresh slime, at once, even while paused. Holding or dragging adds no
more, but you can dab as often as you like.

- **Proved:** A dab takes nothing away. Every living vein keeps its width and the fluid in it, every
  flake and wall stays, and each wound has as long left.
- **Proved:** Its new veins are the thinnest of threads, and all in one piece, so it raises the
  count by at most one. One that adds no vein, is refused or is beyond the rim leaves the slime just
  as it was.
- A patch joins any slime that it meets, and is otherwise a piece of its own. It joins a dragged web
  where that rests. It starts as vigorous as a new dish's slime, and from then on it pulses, goes
  for food and starves like any other.
- It lies on the tracks within 8.5 mm of the press, so that it's drawn within 1 cm. It spreads from
  the nearest that's open, unless that's cut off from more room in plain view.
- It stays on the side where you press of any wall or coast, though it can go round an end.
- It doesn't cross a wound or a swipe's scratch. It only goes on a scratch's far side if no track on
  your side could take it, as in a sliver by the rim.
- A press in the sea is refused with a message. There's no message where a dab can add nothing, as
  on a full web, on wounds alone or in a tiny pen.
- It works when there's no slime left. Presses go through the notice that says so, whose button is
  beyond the rim.

### The four dishes

Besides Wild, there are two dishes after real experiments: a maze (Nakagaki and others, 2000) and
the cities around Tokyo (Tero and others, 2010). Blank has just one flake and a patch of slime, for
an experiment of your own. A new dish has none of your walls. Nothing is saved.

- Tokyo's sea is the same for a dab as for a flake. Its corners are painted rounder than they are,
  by up to about 3 mm.
- Starting a new dish puts the present one aside, where it doesn't live. Only one is kept. **Back to
  the last dish** swaps the two, as often as you like, and leaves the tool and the pace as they are.
- **Proved:** A dish comes back as it was put aside. Its veins, flows, flakes, wounds, walls, lens,
  clock and kind are just the same, and no finger is down. The dish that it replaces is kept in the
  same way. That its pinches have ended and its web has sprung back is only tested, as is that the
  buttons put aside and bring back the right dish.
- **Proved:** When a new dish is started, an untouched dish is thrown away rather than take the
  place of a touched one. Otherwise the last dish is always kept. A cut, a wall or a flake that
  changes a dish leaves it touched, as does any dab within the rim, and time alone never does.
- Any other press on the dish touches it too, except with Look, even if it catches nothing or is
  refused. One beyond the rim only counts if it catches something, or becomes a swipe into the dish.
  A touched dish stays so.

### Controls

- **Look** moves the lens to a junction, and shows what flows in and out.
- Time can be paused, or run four times as fast. The page starts paused for someone who has asked
  for reduced motion.
- Several fingers work at once. With a keyboard, choose a tool by its first letter, tab to the dish,
  move with the arrows, and hold Space to press. Shift makes the arrows take small steps.
- With Cut or Wall, a press is a click until it has moved 0.8 mm.
- Those two tools can also start on the glass, up to 5 mm beyond the rim on any side, though a
  button that lies there keeps its presses. With any other tool, a finger there scrolls the page.

## Working on it

    stet test     # runs the tests, and those of the page need Chromium
    stet prove    # proves the claims

### The code

The page says "wall" for two things, and the code has a word for each. One that you draw is a
*fence*, and the maze's walls and the coast are *barriers*. A *wall* in the code is a vein's own.

| Files in site/src | What they hold |
|-|-|
| vein, flow, wall, pieces, web | The rules of flow, growth and pieces |
| walks, wholeness, proofs/ | Lemmas, none of which runs |
| agar, pulse, muscle, pinch, hydraulics, equations, vigor, creep, fence | What a living dish is made of |
| dish, and its part dab | The dish itself, and each change to it |
| layout, scene | The four dishes |
| geometry, elastic, load, figure, wounds, lens, tags | The slime's shape, and what's shown with it |
| lab, blade, stroke | Gestures |
| landing, foothold, outlook | Where a flake or a patch goes |
| bench, shelf, keyboard | The page's state |
| app, stage, controls, readings, paint_* | Views and painting |
| helpers/ | The dishes, gestures, slow models and page steps that tests share |

The page uses Stet's look, icons, toasts and shortcuts. It leaves out extra/gestures, which merges
fingers into one pan or zoom, since here each finger holds a vein of its own. It leaves out tooltips
too, since a hint that's always shown also works on a touch screen.

### The tests

Tests are filed by subject, whether or not they open the page. The tools' are in pinch, drag, cut,
feed, stroke (for Wall), dab and lens, and mixes of tools are in lab.

- Random gestures by two or three fingers are checked after each step. Slow models work out the
  pieces, what's walled off and the room beside a cut. Balancing has to mend only rounding, which is
  also checked at every tick of half a minute of pinching, cutting and healing in each dish.
- Random swipes have to split a web that two fingers throw about, and random pinches around a flake
  have to keep to the limit on draining.
- Drags by up to six fingers are compared, in every frame, with the same pinches held still.
- Page tests read the figures and the canvas back in Chromium. They look at every vein of the
  opening dish that's clear of the flakes and the lens, measure one of each width, follow grains,
  and read the digits on up to four tags. The glass is tried on four sizes of screen.
- Most other rules are tested on a few cases each, including the waves, the bulge, the detour around
  a pinch, foraging, healing and the two experiments.

Speed was only measured by hand. With 40 walls of 40 cm, a frame takes no longer than with none, a
dab takes about 3 ms, and taking a wall away costs about a tenth of a second without a GPU.
