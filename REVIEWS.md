# Reviews

## 2027-01-08, after Undo was added

Places are in the stage's units, 640 across and 1,000 down. Each case starts with a new bear.

### What was tried

- **The built page, in Chromium,** with a mouse, a finger and keys: undoing twice, keys after Undo dims, Caps Lock, keys while the help is open, opening the help or leaving the window in mid-smear, a bear full of itch with three seams on a dam, a fever, a resize in mid-game, and 23 window sizes.
- **The rules, in tests that weren't kept:** 40 random games of 40 moves with every tool and Undo, 18,000 courses through random balm, and random smears that were scratched at one end. Nothing panicked. No spark was lost, caught or outside the bear, no course was broken, and the water always dried.

### Bugs

**1. Taps just beside the bear lay balm that isn't counted as a smear, so Undo wipes out the smear before them.**

- Input: choose Balm, and smear a bank from (430, 320) to (370, 335). Tap six times at (100, 640), on the wall beside the left hip, for a tenth of a second each. A green patch, about 60 units long, grows on the hip. Press U.
- Right answer: the last tap's balm goes, and the bank stays. The ticket says that "Undo never takes away the balm of an earlier smear". README.md says so too, and that a press on the wall is a smear if it puts "balm on the fur that can be seen".
- What it did: the whole bank vanished along with the whole patch, and there's no redo.
- Without the bank, the same six taps leave the patch on the hip with Undo still dimmed, and U does nothing. Undo should be lit.
- In the rules alone, two taps at (102, 640) are enough to leave sticky balm, and 30 taps there or at (90, 640) never light Undo. At (106, 640) the first tap does.

**2. Minor: of two taps between one frame and the next, the first is lost.** It takes a slow or stalled device, and was seen with the frames held back.

- Input: choose Balm. With no frame between them, click at (320, 620) and then at (200, 700).
- Right answer: two dabs, since each tap is a smear, and one tap between frames does count.
- What it did: only the second dab appeared.

### For the owner to decide

- **Undo can't save a bank from a slip that's melting.** Smear from (200, 620) to (320, 620), and scratch from (420, 600) to (420, 640) in a second and a half. Then tap balm at (385, 620), which joins the bank to the warm fur. With U after 0.2 seconds the bank survives. With U after one second the dab goes, but the whole bank melts anyway. README.md gives this as a choice, but it's the kind of slip that Undo was asked for.
- **Undo stays lit when the latest smear has melted away,** though there's nothing left to take off. Tap balm at (320, 620), tap the claw there, and wait five seconds.
- **Very small wide windows cut off some text.** At 480 by 320, "More itch" runs out of its button and off the window, and the title loses its left edge. At 568 by 260 the advice runs off the bottom. At 320 by 256 Undo reaches the puddle. Nothing was out of place at 568 by 320, or in any upright size that was tried, down to 280 wide.

## 2027-01-08, a second look

This looked where the review above didn't. Its two bugs weren't tried again, and the code hasn't changed since. Places are in the stage's units, and each case starts with a new bear.

### What was tried

- **The built page, in Chromium:** half an hour left alone, the level of the sound when it's on and off, leaving the page and coming back, scrolling the help by keys, dragging over a button and out of the window, two mouse buttons, two fingers, a cancelled touch, waterworks on a slumped bear, high-contrast colors, and the time that a frame takes with a full bear.
- **Two proved rules, read off the glints that the page draws,** in six random games at 10 to 240 frames a second. The bear and the puddle ended with 360 between them, the puddle lost none, and the claw caught none.
- **The rules, in tests that weren't kept,** mostly on a bear without its first pool:
  - Itch was poured into 874 turned rivulets that reach the toe, 281 of them with a pond. All but two took most of it to the puddle. None leaked from 182 dead ends.
  - 500 random waterworks all dried within ten seconds of shutting the awning, and within a second of a fever.
  - A claw that cornered a spark against the outline never moved it more than 54 units.
  - A dab on a melting bank saved the rest of the bank.

### Bugs

**1. Left alone for half an hour, the itch walks into the rain, and the game finishes itself.**

- Input: press all three rings. Then touch nothing for 31 minutes, with the page in view.
- Right answer: all 360 sparks are still on the back. README.md says that "Without balm, rain doesn't reach the first pool", and SPEC.md has the player lure the itch, with no clock.
- What it did: the pool crept up and to the right, by a unit or two a minute. Itch reached the puddle in the 28th minute. By the 31st all of it had gone, and the bear said "Ahhh. That's the spot." This was in real time, at about 47 frames a second.
- In the rules alone, at 60 frames a second, the middle seam is enough: the first spark goes at 28:24, and the last at 31:12. The pool creeps under a shut awning too. After 40 minutes its middle has gone from (322, 450) to (357, 387), and opening the middle seam then drains all 360 within a minute.

**2. Minor: a smear goes on after the left mouse button is let go, if the right one is down.**

- Input: choose Balm, and press the left button at (200, 620). Press the right button too, let go of the left, move to (450, 620), and let go of the right.
- Right answer: one dab, since a smear lasts "from one press to its release", and the right button lays no balm by itself.
- What it did: it laid a bank right across the back. Undo can take it off.

### For the owner to decide

- **One tap can make a crack that passes the water and holds up the itch.** Tap balm at (440, 560), open the right seam, wait seven seconds, and pour for 0.4 seconds at (480, 372). The rivulet runs on to the toe, but after 40 seconds only 12 of the 39 new sparks are in the puddle. README.md names this gap, and it was rare. The water's ticket asked for most to get past, though, and the bear's only hint is "Lead it to the water".
- **With light high-contrast colors, Sound and Help can hardly be seen.** With `forced-colors: active` and a light theme, they're black on the dark wall. The other buttons can still be read.
