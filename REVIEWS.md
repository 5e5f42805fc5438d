# Reviews

## 2027-01-08, at commit c1d3222

Places are in tenths of a millimeter from the dish's middle, with y downward. Each bug was seen on
the built page in Chromium, with time paused.

### What I tried

- In Chromium, by mouse, keyboard and emulated touch: dabs, cuts, drags and walls, a 41st wall, a
  25th flake, a slime in 90 pieces, a dish with no slime, and starting dishes and going back.
- Through the code: a dab every millimeter in three emptied dishes, a flake every 0.7 mm in Maze and
  Tokyo, both beside walls and in pens, dabs beside cuts, 399 wild agars, and eight minutes of each
  dish's time.
- 22,400 random steps by eight fingers, with the junctions and the pieces counted afresh after each.
  Every junction balanced, no cut vein carried anything, the count was true, and nothing panicked.

### Bugs, worst first

None of them breaks a proved rule.

1. **A dab beside a cut can land on the far side of it, or do nothing.**
   - Input: start Blank, swipe with Cut from (-160, -390) to (-160, 390), and dab at (-180, -220).
   - Right: a patch on the left. README.md says that a patch doesn't cross wounds, and "keeps to the
     side of a swipe's scratch where you press, unless there's no room there". The left is all bare,
     and a dab at (-190, -220) instead puts 20 veins there.
   - Seen: all 12 new veins are on the right, and none is where I pressed. Dabbing again adds none.
   - Also: on the opening dish, swipe from (-320, -490) to (-320, 490), and dab on the bare agar at
     (-340, 130). Nothing is added, and there's no message. A dab at (-360, 130) then adds 17 veins.
   - In Wild, Blank and Tokyo, under 1% of dabs that were 1 or 2 mm from a cut went to its far side.
2. **A flake that's dropped between two close walls can land centimeters away.**
   - Input: start Blank, draw walls from (200, -300) to (200, 300) and from (224, -300) to
     (224, 300), and click with Feed between them at (212, 0).
   - Right: a flake near the click, or "There's no room for a flake between those walls", which is
     what it says when the second wall is at x = 208. README.md lets a flake move up to 6 mm to clear
     a wall, and has one refused where there's no room. It gives no limit for this very case.
   - Seen: no message, and a walled-off flake at (212, -267), which is 2.7 cm away. With the second
     wall at x = 219, a click at (209.5, -200) puts one 4.8 cm away, at (209, 283).
3. **A flake that's dropped on a dragged web can settle on the wrong side of the maze's wall.**
   - Input: start Maze. With the mouse, pinch at (0, -300), drag over the wall to (0, -420), and hold
     on. Press the up arrow 30 times, which goes to (0, -420), and then F and Space. Let go.
   - Right: it stays in the outer corridor. README.md says that a flake settles "on its side of any
     wall or coast", and a test holds a wall of your own to that during a drag.
   - Seen: it goes back over the wall with the web, and stays in the next corridor, near (0, -315).

### For the owner to decide

README.md or the code allows each of these, but a user could be caught out.

- **Feed is refused everywhere while there's no slime.** Start Blank, take its flake away, let the
  slime starve, and click with Feed at (100, 100). It says "The slime can't get there", though a
  dab could. So food can't be laid out before dabbing, and README.md doesn't say so.
- **One stray press can lose a dish that was built by hand.** Draw walls on Blank, start Wild, press
  once on bare agar with Pinch, and start Tokyo. The Blank dish is gone, with no warning.
- **On a phone, a tap that slips is a stroke.** At 390 pixels wide, 0.8 mm is under 3 pixels. A tap
  on a wall that slipped by 4 left the wall standing, and added a stub to it. This was emulated touch.
- **The sea isn't quite where it's painted.** A dab on the painted sea at (49, 446), (-69, 328) or
  (448, 40) takes. One on the painted land at (104, 124) or (-108, 256) is refused as being at sea.
- **A small pen can look roomy and not be.** Draw a ring of radius 45 around (-190, -214) on Blank,
  dab at (-205, -239), and drop a flake at (-210, -221). It's "walled off" from the slime in its own
  pen. In rings of radius 35, about a quarter of dabs added nothing, with no message.
- **A dab that joins a dragged web is drawn far beyond its 1 cm.** On Blank, drag from (-100, 0) to
  (-100, 250), and dab at (-190, 0) with another finger. Of 25 new veins, 21 are pulled more than
  1 cm from the press, by up to 2.5 cm, while the drag lasts. I saw this one through the code.
