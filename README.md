# A Little to the Left

Above a wet street stands a neon bear with an itch, a pool of pink sparks that's loose inside its outline. Herd it into the rain, until it has all dripped away. There's no clock and no score.

- **Claw.** Drag through the itch and it slips aside, and then creeps back to the warm scratch. A slow stroke lays a trail for it to follow. Scrubbing gives the bear a fever, so the itch runs everywhere and the rain boils off.
- **Balm** holds the itch fast, and steers the rain. Smear a sloping bank to turn a rivulet, or a dam to stop it. Heat at any part of a patch melts the whole patch.
- **Rain.** Press the awning to part it at one of its three rings, and again to close it. The button parts the left seam, or closes them all. Itch that's lured into a rivulet runs off one toe.
- **More itch** pours from a jar, until the bear is full.
- **Undo** takes the latest smear of balm off the fur, whichever tool is chosen. Balm that's holding itch stays.

With a keyboard, the arrows move, Space presses and Shift hurries. C, B, M, R and U work the buttons, and ? opens the help. Sound is off until you turn it on. Nothing is saved, so a reload brings a new bear.

It's written in Stet, whose pages are experimental, and it has only been tried in Chromium. It needs Node 22.15 or later, and its page tests need Chromium. `stet test --scripts` also needs Python 3.10 or later.

    stet run --watch    # serves it, and prints its address
    stet prove          # proves the claims
    stet test           # runs the tests
    stet release        # writes the site to site/dist

    stet run slow/left_alone.stet    # leaves the bear alone for an hour of play

## Steering the rain

Try a short bank from the right of the bear's neck down toward its spine, and open the middle seam. The rain falls through the itch, and no claw is needed.

- **Banks.** A rivulet keeps to its parting in the fur until it meets sticky balm. It follows the balm's edge downhill, or toward the toe if both ways are equal. From the edge's end it runs straight down, along any balm or outline in its way, until it meets any parting. New balm turns it within a second, and the stretch that it has left dries.
- **Ponds.** Water with no way down fills a pond, and spills over the lowest lip. If that's more than 30 units above the bottom, on a stage that's 1,000 high, the rivulet ends there. Only the raised toe drips. Rain that lands on balm splashes off. A pond that's no longer fed dries within ten seconds.
- **Itch.** A turned rivulet carries loose itch, and takes most of it past a bank. At a dead end the itch stays, until it's lured or melted out. Water frees nothing that balm holds.
- **Heat.** When balm melts, its pond runs off and the water finds its way afresh. While the bear is frantic, rain turns to steam where it lands, and all the water dries within a second. The seams stay as they were, so it returns once the bear calms.

## Undoing a smear

- A smear is the balm that's laid from one press to its release, so a tap is one. Every press is either a smear of its own, or leaves no balm at all, seen or unseen.
- Undo takes the latest off at once, and the water finds its way afresh. Older balm under it stays, and balm that has melted stays melted. The warmth, the seams and the chosen tool are left alone.
- Undo frees no spark. It leaves the balm that's holding itch, and nothing of the smear more than 30 units from a held spark. The step is used up, and what stays is ordinary balm, which heat melts. Where older balm holds the itch by itself, the smear comes off.
- There's one step, and no redo. Waiting, pulling rings or using another tool doesn't use it up. The button is dimmed, and U does nothing, before the first smear, while one is being drawn, and from an undo until the next smear.

## The rules

Each rule says which part of it is proved, and which is only tested. These limits apply to them all:

- The proofs are about the simulation in site/src/rules: each frame (`World.advance`), each undo (`World.undo`) and the hand's strokes. They hold with any tool, but say nothing of a frame that panics. No proof covers a pixel.
- A frame is worked out in steps of up to 20 ms. What's proved "for each step" isn't proved of the whole frame.
- The proofs take the program's word for where the fur is, and where balm is thick enough to be sticky. That these match what you see is only tested.
- The compiler checks that the page adds itch only in a frame, makes a new bear only in `first_world`, and takes balm back only in `play.undo`. It doesn't check when the page calls those last two.

Distances are in the stage's units, and the stage is 1,000 high.

**The claw never catches the itch.**

- Proved: after any stroke, at any speed, no spark is within 32 units of the pressed claw. The claw is at the end of its stroke, and is off the bear in any frame that has no stroke of it.
- Only tested: the claw works and is drawn where the pointer is, and its talons are clear of the liquid that's drawn, even on a slumped bear.

**Itch is neither made nor lost.**

- Proved: the sparks in the bear, on the toe, in the air and in the puddle add up to those that were poured. After the first pool, only the jar adds any. Each picture traces a glint at every spark in the bear, however few are left.
- Only tested: every spark is inside the liquid that's drawn, and the last one can be seen. So can a speck on the nose or in an eye. The page keeps its itch through each button, key and interruption, and when the window changes. A tap of the jar on a free spot pours at least one spark.

**Whatever leaves the bear glows in the puddle.**

- Proved: itch that has left the bear lands in the puddle within two drips. The toe drips at least once in each 0.6 seconds of play, even after the rain has stopped. The puddle never loses a spark, and each picture traces a glint for each of its first 1,200.
- Only tested: a drop with itch in it is pink, the glints are in the puddle and the first can be seen, and each spark deepens the color.

**The itch stays in the bear, until rain takes it off the toe.**

- Proved: every spark in the bear is on its fur, and one can leave only from within 15 units of the toe. Unless the claw pushes it, a spark can't leap there, since it moves less than 10 units across or down in a step. A dry bear under a shut awning stays dry, and loses no itch.
- Proved too: itch leaves only while the program finds that rain reaches the toe. Whether it finds that rightly on a wet bear, as when a dam is in the way, is only tested.
- Only tested: the liquid is drawn inside the outline. A spark that the claw pushes slips a short way, and never across the air. The fur dries once the awning is shut. Without balm, rain doesn't reach the first pool until it's disturbed, but patient strokes toward any rivulet get every spark into the puddle, even after a scrubbing.

**Balm holds the itch fast, until heat melts it.** The claw cuts through it, since the first rule comes first.

- Proved: Undo frees no spark. Each one that was held is just where it was, and is still held.
- Proved: a spark on sticky balm stays just where it is, unless that balm goes or the claw comes within 32 units. Without the claw, a cool bear stays cool, and keeps all of its balm unless some was melting already. A dab stops no thaw unless it lands on melting balm.
- Proved for each step: sticky balm that's hot starts to melt. Any other stays as it is, until a thaw spreads to it or the claw cuts it.
- Only tested: a scratch or a fever makes balm hot, and it then melts away. The claw pushes, cuts and heats only near its stroke, though scrubbing heats the whole bear. A thaw runs through its whole patch and no other, and leaves no trace. Balm goes where it's dabbed.

**Water stays on the fur, never keeps running over sticky balm, and never wears balm away.**

- Proved: a rivulet's course is a chain of points, and after any frame there's no water at one that's on sticky balm. The proofs that balm lasts, above, hold in any rain.
- Only tested, on generated heaps of balm: the points are close together, and the course stays on the fur and off the balm between them. It ends in a pond only where there's no way down.
- Only tested too: a pond is drawn inside the outline and off the balm, and a speck shows in a rivulet.

**Once the balm is gone and the bear is cool, every open seam runs down its own parting to the toe.**

- Proved: a seam never opens or shuts by itself, even in a fever.
- Only tested: with no balm each course is its parting, and the water returns to it after waterworks have been built and melted. So is the rest of "Steering the rain".

**Undo never takes away the balm of an earlier smear, and never brings back any that has melted.** It goes back to a record of how thick the balm was before the latest press that counted as a smear.

- Proved: an undo makes balm nowhere thicker, sets none melting, and leaves the itch, the warmth and the rain alone. It takes off all that was laid since the record, except at the four corners of the balm's grid around a held spark, and keeps the sticky balm in the record that hasn't melted. It does nothing while balm is pressed, or a second time.
- Proved: waiting or using another tool leaves the record alone. For each step of a press of balm, the record is of the balm from before that press if it counts, and is still the earlier one if it doesn't.
- Proved: balm gets thicker nowhere, not even by an unseen film, unless the latest press counts as a smear.
- Only tested: which presses count, and that the page says where one ends and the next begins. An earlier smear is safe only if it does.
- Only tested too: what stays of a smear is within 30 units of a held spark, older balm keeps its exact outline, the button and the key work, and the water finds its new way. Random games are compared with a slow model.

**Every tap counts, in order, even with no frame drawn between them.**

- Proved: a stroke that's waiting for a frame stays as it is, until the page takes it. That it has been taken is checked at every new press.
- Only tested: a release leaves its stroke waiting, and the page then plays it. A script in test/ holds the frames back, and taps with every tool in random orders.

**Left alone, a settled pool shimmers but doesn't travel.** On a cool bear, clear of water, balm and other itch, its middle stays within 15 units for an hour at least.

- Only tested: pools of many sizes are poured all over the fur, or lured against the outline, and watched until they're too slow to get that far. slow/left_alone.stet watches the first pool for the whole hour, in the rain and out of it.

How the itch moves is only tested: it returns to a scratch, follows a slow trail, and scatters when it's scrubbed. So is the rest of what the page shows and says. Page tests read the canvas's pixels, and use a mouse, fingers and keys. A script in test/ wipes the canvases, as a reset of the GPU does, and checks that the picture comes back. Another measures the contrast of each icon and word over the wall, with light and dark high-contrast colors.

The sounds are run by a test, but nobody has listened to them. The reflections and most of the expressions have only been looked at.

## Limits

- Undo may stay lit after its smear has melted, though there's nothing left to take off.
- Undo doesn't stop a thaw that has spread from the smear to older balm.
- A narrow crack may let the water through, but hold up the itch.
- A press may last until every mouse button is let go.
- A wide window that's smaller than 568 by 320 may cut off some text.

## Choices that the brief left open

- The bear starts with 360 sparks, and has room for 800. The puddle has no limit. It shows a glint for each of its first 1,200 sparks, and after that only its color deepens.
- A pool has settled once its scratch has faded, which takes about half a minute. If the itch is in several pools, the largest stays put, and the others aren't settled: they creep toward the rest of the itch.
- The fur has three partings, which avoid the middle of the back.
- Water finds its way on a grid of 4 units, and keeps 5 from the outline, so it may take a narrower crack for a closed one.
- A dead end's pond fills to 30 units. Water that gets into the raised foot goes on to the toe, unless balm is in the way.
- The street reflects the bear, its scratches, balm and water, but not its itch.
- The bear's speech is narrow, to fit left of the rain. In a small window it sticks out past the awning, and the street's rain keeps off that strip.
- The itch and the balm are drawn over the face, so that it can't hide a spark.
- A dab that lands on melting balm stops the thaw for 96 units around it. One that misses leaves it to melt.
- A press on the wall is no smear, unless it's near enough, or held long enough, to put balm on the fur that can be seen. One that isn't leaves nothing and stops no thaw, so such taps never add up. Undo is dimmed whenever balm is pressed, even there.
- A tap that no frame has drawn by the next press, or by an undo, lasts a thousandth of a second. That's enough for a dab, a claw's print or a spark.
- Changing tools in the middle of a press doesn't end its smear.
- Undo starts no thaw, so one that the smear stopped stays stopped.
- In a wide window that's no more than 480 pixels high, Undo is under the title, since the column of buttons has no room for it.
- If the device asks for less motion, the bear stops fidgeting. The liquids still move.

## The code

- site/src/rules has the simulation, with no vars or views. The liquid, the warmth and the rain only suggest how sparks should move. itch.stet decides, so tuning them can't break a rule. Its lemmas and the balm's are in proofs/, beside it. descent.stet and course.stet find a rivulet's way, five times a second, and rain.stet runs the water along it. smears.stet lays the balm, and keeps the record for Undo.
- site/src/paint draws it, starting from scene.stet.
- The rest of site/src is the page. play.stet has its state, and stage.stet has the frame loop.

It uses Stet's look, icons, dialog and shortcuts. It leaves out tooltips, since a finger can't hover and the chosen tool's advice always shows. It leaves out toasts, since the bear's remark has to stay beside its head.
