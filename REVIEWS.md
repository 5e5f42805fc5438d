# Reviews

## 2027-01-08, at commit c1d3222

Places are in tenths of a millimeter from the dish's middle, with y downward. Each bug was seen on
the built page in Chromium, with time paused.

### What I tried

- In Chromium, by mouse, keyboard and emulated touch: dabs, cuts, drags and walls, a 41st wall, a
  25th flake, a slime in 90 pieces, a dish with no slime, and starting dishes and going back.
- Through the code: a dab every millimeter in three emptied dishes, a flake every 0.7 mm in Maze and
  Tokyo, both beside walls and in pens, dabs beside cuts, 399 wild agars, and eight minutes of each
  dish's time.
- 22,400 random steps by eight fingers, with the junctions and the pieces counted afresh after each.
  Every junction balanced, no cut vein carried anything, the count was true, and nothing panicked.

### Bugs, worst first

None of them breaks a proved rule.

1. **A dab beside a cut can land on the far side of it, or do nothing.**
   - Input: start Blank, swipe with Cut from (-160, -390) to (-160, 390), and dab at (-180, -220).
   - Right: a patch on the left. README.md says that a patch doesn't cross wounds, and "keeps to the
     side of a swipe's scratch where you press, unless there's no room there". The left is all bare,
     and a dab at (-190, -220) instead puts 20 veins there.
   - Seen: all 12 new veins are on the right, and none is where I pressed. Dabbing again adds none.
   - Also: on the opening dish, swipe from (-320, -490) to (-320, 490), and dab on the bare agar at
     (-340, 130). Nothing is added, and there's no message. A dab at (-360, 130) then adds 17 veins.
   - In Wild, Blank and Tokyo, under 1% of dabs that were 1 or 2 mm from a cut went to its far side.
2. **A flake that's dropped between two close walls can land centimeters away.**
   - Input: start Blank, draw walls from (200, -300) to (200, 300) and from (224, -300) to
     (224, 300), and click with Feed between them at (212, 0).
   - Right: a flake near the click, or "There's no room for a flake between those walls", which is
     what it says when the second wall is at x = 208. README.md lets a flake move up to 6 mm to clear
     a wall, and has one refused where there's no room. It gives no limit for this very case.
   - Seen: no message, and a walled-off flake at (212, -267), which is 2.7 cm away. With the second
     wall at x = 219, a click at (209.5, -200) puts one 4.8 cm away, at (209, 283).
3. **A flake that's dropped on a dragged web can settle on the wrong side of the maze's wall.**
   - Input: start Maze. With the mouse, pinch at (0, -300), drag over the wall to (0, -420), and hold
     on. Press the up arrow 30 times, which goes to (0, -420), and then F and Space. Let go.
   - Right: it stays in the outer corridor. README.md says that a flake settles "on its side of any
     wall or coast", and a test holds a wall of your own to that during a drag.
   - Seen: it goes back over the wall with the web, and stays in the next corridor, near (0, -315).

### For the owner to decide

README.md or the code allows each of these, but a user could be caught out.

- **Feed is refused everywhere while there's no slime.** Start Blank, take its flake away, let the
  slime starve, and click with Feed at (100, 100). It says "The slime can't get there", though a
  dab could. So food can't be laid out before dabbing, and README.md doesn't say so.
- **One stray press can lose a dish that was built by hand.** Draw walls on Blank, start Wild, press
  once on bare agar with Pinch, and start Tokyo. The Blank dish is gone, with no warning.
- **On a phone, a tap that slips is a stroke.** At 390 pixels wide, 0.8 mm is under 3 pixels. A tap
  on a wall that slipped by 4 left the wall standing, and added a stub to it. This was emulated touch.
- **The sea isn't quite where it's painted.** A dab on the painted sea at (49, 446), (-69, 328) or
  (448, 40) takes. One on the painted land at (104, 124) or (-108, 256) is refused as being at sea.
- **A small pen can look roomy and not be.** Draw a ring of radius 45 around (-190, -214) on Blank,
  dab at (-205, -239), and drop a flake at (-210, -221). It's "walled off" from the slime in its own
  pen. In rings of radius 35, about a quarter of dabs added nothing, with no message.
- **A dab that joins a dragged web is drawn far beyond its 1 cm.** On Blank, drag from (-100, 0) to
  (-100, 250), and dab at (-190, 0) with another finger. Of 25 new veins, 21 are pulled more than
  1 cm from the press, by up to 2.5 cm, while the drag lasts. I saw this one through the code.

## 2027-01-08, second review, at commit b29cba4

The code is the same as in the review above, so its three bugs are unfixed, and I didn't try them
again. That one looked mostly at dabs and flakes with time paused. This one looked at things that
move, long runs, and how input reaches the page. Places are given in the same way. The bug and each
case for the owner were seen on the built page in Chromium. Touch was only emulated.

### What I tried

- In Chromium: 5,400 random steps by five fingers and the keyboard, among changes of dish and pace,
  interrupted touches, lost focus, and frames of 4 ms to 3 s. The lens's figures were always equal,
  a split slime had a tag for each piece, and nothing panicked.
- Also in Chromium: six screens from 320 pixels wide with 70 pieces, strokes from beyond the rim,
  two mouse buttons at once, selected text, forced colors, and a paused scribble of 3,600 moves. A
  cut, walled and dabbed Tokyo that was put aside came back the same to the pixel, and 30 seconds
  later still matched one that had never been put aside.
- Through the code: an hour of each dish's time, in which the maze kept its short way, and pinches
  held on flakes for five minutes. In 80 dishes of random walls, flakes and dabs, each flake that
  wasn't walled off was found within three minutes, and no piece was left without food.
- Also through the code: 1,486 slow or halting swipes across a resting web, which all split it, and
  the 12 mm gap. That was open in 217,000 straight corridors on three agars, all round the rim, and
  between 20,000 walls and Tokyo's painted coast.

### Bugs, worst first

I found one. It's small, and breaks no proved rule.

1. **A swipe right across a moving web can miss a vein, and leave the slime whole.**
   - Input: on the opening dish, at Live, pinch at (0, 320), drag to (0, 80), press C, and hold for
     a second. Let go. A quarter of a second later, while the web springs back, swipe from (10, 490)
     to (10, -490) in 35 even moves, one to each 16 ms frame.
   - Right: "2 pieces". The hint says "swipe right across to split the slime", and no vein can get
     from one side of that stroke to the other without meeting the blade.
   - Seen: the scratch runs from rim to rim, and it's still "1 piece". The same swipe at x = -20,
     -10 and 20 failed too, and at -30 and 0 it worked. All six worked once the web had settled.
   - It depends on timing, so try several. Those six had their frames stepped by a script. By the
     real clock, while paused, one of eight failed, and left a living thread across the scratch.
   - In one sweep through the code, 42 of 170 failed when begun within 0.4 s of letting go, and
     none of 170 begun later. One of 51 failed that were made while another finger dragged the web.

### For the owner to decide

- **One swipe can kill all the slime on Blank.** Start Blank, swipe with Cut from (4, -200) to
  (4, 200), through the middle of the flake, and let time run. Both halves lose the flake, and are
  gone by 19 seconds, just before the wound heals. The flake is still there. It does the same
  at x = 6, but at 2 or 8 the slime keeps its flake.
- **A stroke that starts just outside the dish works from some sides only.** On the opening dish, a
  swipe that starts on the glass at (-508, 0) and goes right across cuts nothing. A wall that starts
  at (-20, -508) lays nothing. Yet a swipe from (-365, -365), which is further out, splits the
  slime. Starting outside is a natural way to be sure of reaching the rim.
- **A pinch can catch the slime on the other side of a wall.** On the opening dish, draw a wall from
  (-90, -490) to (-90, 490), and hold a pinch at (-80, -130), just right of it. The left piece is
  flattened and bulges, and the right one isn't. This was 4 of 161 presses at 1 mm from the wall's
  center line, and none at 1.5 mm. README.md says that nothing is felt across a wall.
- **A held pinch feeds the slime.** Start Blank, take its flake away, and hold a pinch at (0, 0).
  After five minutes it has grown from 93 veins to 143, and it only dies once it's let go. The code
  means this, but README.md says just that "a slime with no food dies".
- **One short wall near the rim can wall off a new flake.** On Blank, draw from (326, 331) to
  (390, 290), and click with Feed at (350, 318). The flake is drawn on top of the wall and is "walled
  off", with bare agar beside it. About 1% of flakes that were dropped beside one short wall in Maze
  or Tokyo were walled off, and 0.4% in Wild or Blank.
- **On a small phone, messages cover the tools.** At 360 by 640 pixels, dab in Tokyo's sea a few
  times. Up to three messages pile up, repeats included, over all six tools and the dish's foot.
- **The blade can stay down after its button is let go.** Press with Cut, press the right button
  too, let the left go, and move. It goes on cutting while the right one is held.
