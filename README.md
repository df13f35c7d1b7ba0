# A Little to the Left

Above a wet street stands a neon bear with an itch, a pool of pink sparks that's loose inside its outline. Herd it into the rain, until it has all dripped away. There's no clock and no score.

- **Claw.** Drag through the itch and it slips aside, and then creeps back to the warm scratch. A slow stroke lays a trail for it to follow. Scrubbing gives the bear a fever, and the itch runs everywhere.
- **Balm** holds the itch fast. Heat at any part of a patch melts the whole patch.
- **Rain.** Press the awning to part it at one of its three rings, and again to close it. The button parts the left seam, or closes them all. Itch that's lured into a rivulet runs off one toe.
- **More itch** pours from a jar, until the bear is full.

With a keyboard, the arrows move, Space presses and Shift hurries. C, B, M and R work the buttons, and ? opens the help. Sound is off until you turn it on. Nothing is saved, so a reload brings a new bear.

It's written in Stet, whose pages are experimental, and it has only been tried in Chromium. It needs Node 22.15 or later, and its page tests need Chromium.

    stet run --watch    # serves it, and prints its address
    stet prove          # proves the claims
    stet test           # runs the tests
    stet release        # writes the site to site/dist

## The rules

These are proved, for every step that doesn't panic. The claims are in itch.stet, runoff.stet and world.stet, in site/src/rules.

- **The claw never catches the itch.** After any stroke, at any speed, no spark is within 32 units of the pressed claw, on a stage that's 1,000 high. A claw that only hovers isn't on the bear.
- **Itch is neither made nor lost.** The sparks in the bear, on the toe, in the air and in the puddle add up to those that were poured. After the first pool, only the jar adds any.
- **Whatever leaves the bear goes to the puddle.** Each drip lands the falling drop and lets the hanging one go, and the puddle never loses a spark.
- **The itch stays in the bear,** by the bear's map of its inside. It leaves only from the toe, and only while rain reaches that.
- **Balm holds fast.** Neither warmth nor rain moves a spark that's on unmelted balm. The claw does, since the first rule comes first.

These are only tested.

- The bear's map matches the outline that's drawn, and the claw works where the pointer is.
- The itch returns to a scratch, follows a slow trail, and scatters when it's scrubbed.
- Balm goes where it's dabbed, and melts when it's heated.
- Rain alone doesn't reach the first pool, but patient strokes toward any rivulet get every spark into the puddle, even after a scrubbing.
- What the page shows and says. Page tests read the canvas's pixels, and use a mouse, fingers and keys.

The sounds are run by a test, but nobody has listened to them. The reflections and most of the expressions have only been looked at.

## Choices that the brief left open

- The bear starts with 360 sparks, and has room for 800. The puddle has no limit. It shows a glint for each of its first 1,200 sparks, and after that only its color deepens.
- Rivulets keep to three partings in the fur, which avoid the middle of the back.
- If the device asks for less motion, the bear stops fidgeting. The liquids still move.

## The code

- site/src/rules has the simulation, with no vars or views. The liquid, the warmth and the rain only suggest how sparks should move. itch.stet decides, so tuning them can't break a rule.
- site/src/paint draws it, starting from scene.stet.
- The rest of site/src is the page. play.stet has its state, and stage.stet has the frame loop.

It uses Stet's look, icons, dialog and shortcuts. It leaves out tooltips, since a finger can't hover and the chosen tool's advice always shows. It leaves out toasts, since the bear's remark has to stay beside its muzzle.
