# The Pulsing Slime

A dish of yellow slime mold to pinch, drag, cut and feed. Its veins squeeze in slow waves and pump
fluid back and forth between oat flakes. Busy veins thicken, and idle ones fade.

    stet run --watch    # serves it at http://127.0.0.1:8080, and needs Node 22.15 or later
    stet test           # the page tests need Chromium
    stet prove

It's written in Stet, whose pages are experimental. This one has only been tried in Chromium.

## Using it

- **Pinch** (P): press a vein and its neighbors bulge. Drag to stretch it. Hold on for ten seconds
  or so, and the web rebuilds itself around your finger. Several fingers work at once.
- **Cut** (C): click to snip one vein, or swipe across many. Each separate piece gets a numbered tag.
- **Feed** (F): click to drop an oat flake, or to take one away.
- **Wall** (W): drag to draw a wall, or click one of yours to take it away.
- **Dab** (D): press to put down a patch of fresh slime.
- **Look** (L): move the lens to a junction, and see what flows in and out.

A new flake appears within 6 mm of your click, and comes to rest on that side of every wall and
coast. If there's no such place, it's refused with a message.

A stroke with Cut or Wall can start on the glass, up to 5 mm beyond the rim on any side. A button
that lies there keeps its presses.

Time can be paused, or run four times as fast. Besides the wild dish, there are two after real
experiments: a maze (Nakagaki and others, 2000) and the cities around Tokyo (Tero and others, 2010).
A fourth, Blank, has just one flake and a patch of slime, for an experiment of your own. With a
keyboard, tab to the dish, move with the arrows, and hold Space to press. Shift makes the arrows
take small steps.

Starting a new dish puts the present one aside, where it doesn't live. **Back to the last dish**
then swaps the two, as often as you like. Any finger lets go, and the tool and the pace stay as they
are. Only one dish is kept. When a new one is started, a dish that nobody has touched with Pinch,
Cut, Feed, Wall or Dab is thrown away rather than take the place of one that somebody has. A dish
that was only watched is untouched, however long it ran.

## Your own walls

- One stroke is one wall, laid as you go, within the rim. A press becomes a stroke after 0.8 mm, and
  a stroke ends by itself after 40 cm. It may cross any wall or coast.
- A dish holds 40 of your walls. One more is refused with a message, and cuts nothing. They're put
  aside and come back with their dish, and a new dish has none.
- A wall at once cuts every vein that crosses it, even while paused, and a finger that holds one
  lets go. It cuts veins where they rest, so a dragged vein passes over it unharmed.
- While it stands, nothing grows, flows, is smelled or is felt across it, and no resting vein is
  drawn across it.
- A click within 3 mm takes a whole wall away: the nearest, or the newest on a tie. The maze's walls
  and the coast stay. An interrupted press removes nothing, and an interrupted stroke keeps what it
  drew.
- A wall leaves no wound, and doesn't change how long a blade's wound lasts.
- A flake stays when a wall is drawn around it or over it. A new one may be dropped where only your
  walls shut the slime out.
- A flake is **walled off** if there's slime, but your walls keep all of it from that flake. Wounds
  don't count. Each such flake is marked and counted at once, even while paused.
- A narrow gap may look open and be shut, since veins only grow along fixed tracks. **Leave 12 mm**
  of bare agar, which is about three flakes. That was open in every one of 30,000 random corridors
  6 cm long, though it isn't proved. A short doorway is nearly always open at 8 mm.

## Fresh slime

- A press with Dab puts down one patch at once, even while paused. It's one piece, made of the
  thinnest threads, and reaches up to 1 cm from the press. Holding or dragging adds no more.
- It joins any slime that it meets, and is otherwise a piece of its own. From then on it's slime
  like any other, which pulses, goes for food, and starves without it.
- A dab takes nothing away. Every living vein is still there, as wide as it was, and so is every
  flake.
- A patch stays on the side where you press of any wall or coast, though it can go round an end. It
  leaves wounds as they are, and doesn't cross them. Beside a cut, it goes on the side where you
  press if there's room there.
- You can dab as often as you like. Where a dab can add nothing, as on a full web, on wounds alone
  or in a tiny pen, the slime stays just as it is, and there's no message.
- A press beyond the rim does nothing. One in Tokyo's sea is refused with a message.
- It works when there's no slime left. Presses go through the notice that says so, and its button
  is beyond the rim.

## Limits

- A pinch right beside a wall may catch a vein on its far side.
- A held pinch keeps unfed slime alive.
- A cut through a flake can part the slime from it, and so starve it.
- In a cramped spot, a new flake may overlap a wall and be walled off.

## What's proved

The dish's time passes in *ticks*, twenty to a second. Veins can only grow along *tracks*, which are
fixed, unseen lines between junctions. A *wound* is a track that has been cut.

The proofs are about the dish as the program holds it, and say nothing about a call that panics.
For every rule below, these are only tested:

- **What you see:** that the page draws just the living veins, at their widths, and shows the right
  counts, tags, marks and figures.
- **What a press does:** which gesture it starts, which veins or wall it hits, and where a wall or
  a patch goes.
- **The clock:** that ticks keep pace with it.

The rules are:

- **What enters a junction equals what leaves it,** exactly, even at a flake or just after a cut.
  The lens's two figures are those sums. A solver estimates the flows, and proved code corrects each
  by no more than the estimate is out at that junction. That the estimate is up to date, physically
  right and out by only rounding is only tested. The total amount of fluid isn't fixed.
- **A cut vein carries nothing,** from the moment that it's cut. Every other vein stays, with the
  same resting width. Putting the blade down cuts at most one.
- **A wound lasts just 20 seconds** of the dish's time, from when it was last cut.
- **Veins grow or shrink by their recent flow.** In each tick, a vein's recent flow moves toward
  what passed through its middle. The vein then thickens if that's more than its width needs, and
  thins if it's less, between a least and a greatest width. One that carries nothing, and has no
  recent flow, always thins toward the least. None withers away while it's over 0.1 mm wide at rest,
  or has more recent flow than it needs. How much flow a width needs, how fast it changes, and that
  an idle vein does vanish in the end are only tested.
- **The count of pieces is the number of groups that living veins join together.** Each group has
  just one of its own junctions picked for a tag.
- **Only a cut, a wall or a dab raises that count.** Passing time never does, and pinching,
  dragging, feeding and looking change no vein by themselves. That no piece parts in the very tick
  when another dies, or two others meet, is only tested.
- **A dab takes nothing away.** Every living vein keeps its width and the fluid in it, every flake
  and wall stays, and each wound has as long left.
- **A dab's new veins are the thinnest of threads, and all in one piece,** so it raises the count by
  at most one. One that adds no vein, is refused or is beyond the rim leaves the slime just as it
  was. That a press adds a patch at all, its 1 cm reach, and where the sea is are only tested.
- **Nothing grows or flows along a track that crosses one of your walls,** for as long as that wall
  stands. Telling whether two lines cross is only tested. So is that a vein, which rests a little
  off its track, is cut where it rests. The maze's walls and the coast have tests, but no proof.
- **A wall leaves no wound.** Laying one or taking one away changes no flake, nor how long a wound
  has left. Time alone changes no wall.
- **A dish holds at most 40 of your walls.** One is refused just when it would be the 41st, and then
  cuts nothing. That each stroke counts as one wall is only tested.
- **A new flake is within 6 mm of the click, and on its side of every wall and coast.** None of them
  crosses the straight line from the click to where the flake appears, or to where it then rests. A
  click on the dish that neither adds a flake nor takes one away is refused. That there's a message,
  that a flake is dropped wherever there's room, and telling whether two lines cross are only tested.
  The slime can later shift a flake by a millimeter or two, which the proof doesn't follow.
- **A flake is listed as walled off just when** you have a wall, there's slime, and no open tracks
  lead from the flake to any of it. A flake that the slime is on is never listed. Which tracks count
  as open is only tested: how near a wall has to be to shut one, and that a wound doesn't shut one.
- **A dish comes back as it was put aside.** Its veins, flows, flakes, wounds, walls, lens, clock
  and kind are just the same, and no finger is down. The dish that it replaces is kept in the same
  way. That its pinches have ended, and that the buttons put aside and bring back the right dish,
  is only tested.
- **An untouched dish never takes the place of a touched one** when a new dish is started.
  Otherwise the last dish is always kept. A cut, a wall or a flake that changes a dish leaves it
  touched, as does any dab within the rim, and time alone never does. That other presses count, and
  that a dish stays touched through later gestures, is only tested.

## What's only tested

The waves, the bulge and how far it reaches, the detour around a held pinch, the elastic, foraging,
growing back across a wound and the two experiments. So are the gestures, including interrupted
ones, the window losing its focus and random mixes by two fingers. So are the glow, the stumps,
keeping the tags apart, and how the lens shows its figures and arrows.

That a swipe splits a moving web is tested on random swipes while two fingers throw the web about.
That a stroke can start on the glass is tested all round the rim, on four sizes of screen. That no
vein is ever half a veinful below empty is tested under random gestures, and at every tick of random
pinches around a flake.

Dragging is tested against the same pinches held still, in every frame, with up to six fingers in
each dish: the flows and the growth are the same, and so are the hole and the ring around each
fingertip. That nothing leaps, and the dimming, are tested on a few drags.

That balancing mends only rounding is tested after each of those random gestures, and at every tick
of half a minute of pinching, cutting and healing in each of the four dishes.

Random walls and gestures by three fingers are compared, in each dish, with a slow model of the
pieces and of what's walled off. That a wall stops a scent and a pinch, and ends a stroke at 40 cm,
is tested on a few cases. Speed was measured by hand: with 40 walls of 40 cm a frame takes no longer
than with none, though taking one away then costs about a tenth of a second without a GPU.

Random dabs among those gestures are checked against the same model, and against the rules for a
patch. Those beside cuts are compared with a slow model of the room on their side. That a patch
pulses, finds food and starves is tested on a few cases, and the notice's button at six sizes of
screen. Among 40 walls of 40 cm, a dab took about 3 ms when it was timed by hand.

Page tests read the figures and the canvas back in Chromium. On the opening dish they look at every
vein that's clear of the flakes and the lens, measure one of each width, follow grains in both
directions, look along veins that are being dragged, and read the digits on up to four tags.

No rule rests on a check at run time. There are only guards, such as that a solved flow is a number.

## Where the brief was silent

- A pinch spreads as it's held, and the ring around it throbs harder, which draws trunks toward it.
  It's only felt along living veins, so not across a wound or a wall, even under the fingertip. Like
  a scent, it can go round a wall's end.
- Dragging changes only the picture, and doesn't tear a vein. A pinch takes along all that it
  flattens and the ring around that, for up to 2.6 cm, and the web stretches behind. What two
  pinches could both take goes with the nearer fingertip. The rim squashes what's pushed against it.
- Nothing leaps to a fingertip. So a ring that's left out of place glides in, which can take half a
  second, as after a drag that began while paused, or when a wound heals under the finger.
- A dragged vein is lifted, so it passes over walls and other veins, and joins none of them. Nor do
  veins that swell over one another join. Those that a pinch passes over are dimmed near it.
- Nothing bulges while time is paused, so a pinch that's begun then only stretches its vein,
  and dims nothing.
- Fluid is kept exactly at junctions, but not within veins. A little seeps through their walls, and
  a vein that grows or shrinks takes none from the others and gives none back. A vein that's pinched
  beside a flake can give up more than it holds, but never half a veinful more. It's drawn flat, and
  refills once it's let go.
- A click becomes a swipe once it has moved 0.8 mm, in a dish that's 10 cm across.
- A swipe from rim to rim through the slime splits it, whether it's still, springing back or being
  dragged. A vein that slips under the blade is cut at the blade's next move.
- The glass only takes presses for Cut and Wall. With any other tool, a finger there scrolls the page.
- Tags lean apart where they're crowded, and only overlap if there's no room nearby.
- A cut reroutes the flow in its piece at once, even while time is paused.
- A wound heals after 20 seconds of the dish's time, and the slime can then grow back across it.
- Only a cut, a wall or a dab makes more pieces. The slime never withers a vein that holds it together.
- Idle veins near food stay as faint threads, which count as connections. Those far from food
  vanish, and a slime with no food dies.
- A dish holds up to 24 flakes, which are never used up. One can't be dropped right beside another,
  or in the sea. With no slime, food can still be laid out for a dab.
- Your walls are 1.4 mm thick. One also cuts a vein that it only grazes, and shuts any track within
  0.8 mm of its center line. Veins beside it move aside by a millimeter or so, and swell no further
  than that line. A flake that's beside it or under it may shift as far.
- A stroke lays nothing beyond the rim, and is still one wall if it comes back. Only what's laid
  counts toward its 40 cm. It ends if another finger clicks its wall away.
- A new flake goes on the nearest junction that's in plain view of the click, or on a further one if
  that keeps all of it clear of your walls. It's refused in a pen that has no junction within 6 mm,
  and where a drag has pulled them all away. One that's dropped on a dragged web springs back with
  it, and so may come to rest further off, though on the same side.
- A flake that's penned with some slime isn't walled off, even if the rest can't get in.
- A patch lies on the tracks within 8.5 mm of the press, so that it's drawn within 1 cm. It spreads
  from the nearest that's open on that side, unless that's cut off from more room in plain view. It
  starts as vigorous as a new dish's slime.
- No vein of a patch is put down across a swipe's scratch. It only goes on the far side if no track on
  your side could take it, as in a sliver by the rim. It joins a dragged web where that rests.
- The sea is the same for a dab as for a flake. Its corners are painted rounder than they are, by up
  to about 3 mm.
- A press on the dish counts as a touch even if it catches nothing, or its flake or dab is refused.
  One outside the rim only counts if it catches something, or becomes a swipe into the dish.
- A stretched web that grows onto a flake plucks it off the agar.
- A web that's put aside while it's stretched has sprung back by the time that it returns.
- The page starts paused for someone who has asked for reduced motion. Nothing is saved.
- It's a toy. The sizes are roughly a real slime's, but its pulse and growth are far quicker.

## The code

| Files in site/src | What they do |
|-|-|
| vein, flow, wall, pieces, web, walks, wholeness, proofs/ | The rules, and their proofs |
| agar, pulse, muscle, pinch, hydraulics, equations, vigor, creep, dish | The organism |
| fence, stroke | Your walls, which the code calls fences, since a `Wall` is a vein's |
| layout, scene | The four dishes |
| geometry, elastic, load, figure, wounds, lens, tags, foothold, lab | Its shape on the screen, and gestures |
| bench, shelf, keyboard | The page's state |
| app, stage, controls, readings, paint_* | Views and painting |

The page uses Stet's look, icons, toasts and shortcuts. It leaves out extra/gestures, which merges
fingers into one pan or zoom, since here each finger holds a vein of its own. It leaves out tooltips
too, since a hint that's always shown also works on a touch screen.
