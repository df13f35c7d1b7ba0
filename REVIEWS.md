# Reviews

## 2027-01-08, after Undo was added

Places are in the stage's units, 640 across and 1,000 down. Each case starts with a new bear.

### What was tried

- **The built page, in Chromium,** with a mouse, a finger and keys: undoing twice, keys after Undo dims, Caps Lock, keys while the help is open, opening the help or leaving the window in mid-smear, a bear full of itch with three seams on a dam, a fever, a resize in mid-game, and 23 window sizes.
- **The rules, in tests that weren't kept:** 40 random games of 40 moves with every tool and Undo, 18,000 courses through random balm, and random smears that were scratched at one end. Nothing panicked. No spark was lost, caught or outside the bear, no course was broken, and the water always dried.

### Bugs

**1. Taps just beside the bear lay balm that isn't counted as a smear, so Undo wipes out the smear before them.**

- Input: choose Balm, and smear a bank from (430, 320) to (370, 335). Tap six times at (100, 640), on the wall beside the left hip, for a tenth of a second each. A green patch, about 60 units long, grows on the hip. Press U.
- Right answer: the last tap's balm goes, and the bank stays. The ticket says that "Undo never takes away the balm of an earlier smear". README.md says so too, and that a press on the wall is a smear if it puts "balm on the fur that can be seen".
- What it did: the whole bank vanished along with the whole patch, and there's no redo.
- Without the bank, the same six taps leave the patch on the hip with Undo still dimmed, and U does nothing. Undo should be lit.
- In the rules alone, two taps at (102, 640) are enough to leave sticky balm, and 30 taps there or at (90, 640) never light Undo. At (106, 640) the first tap does.

**2. Minor: of two taps between one frame and the next, the first is lost.** It takes a slow or stalled device, and was seen with the frames held back.

- Input: choose Balm. With no frame between them, click at (320, 620) and then at (200, 700).
- Right answer: two dabs, since each tap is a smear, and one tap between frames does count.
- What it did: only the second dab appeared.

### For the owner to decide

- **Undo can't save a bank from a slip that's melting.** Smear from (200, 620) to (320, 620), and scratch from (420, 600) to (420, 640) in a second and a half. Then tap balm at (385, 620), which joins the bank to the warm fur. With U after 0.2 seconds the bank survives. With U after one second the dab goes, but the whole bank melts anyway. README.md gives this as a choice, but it's the kind of slip that Undo was asked for.
- **Undo stays lit when the latest smear has melted away,** though there's nothing left to take off. Tap balm at (320, 620), tap the claw there, and wait five seconds.
- **Very small wide windows cut off some text.** At 480 by 320, "More itch" runs out of its button and off the window, and the title loses its left edge. At 568 by 260 the advice runs off the bottom. At 320 by 256 Undo reaches the puddle. Nothing was out of place at 568 by 320, or in any upright size that was tried, down to 280 wide.
