# A Little to the Left

This is a game for the browser. Above a wet street stands a neon bear with an itch, a pool of pink sparks that's loose inside its outline. You herd the itch into the rain with a claw and some balm, until it has all dripped away. There's no clock and no score.

## Run it

You need Stet, and Node 22.15 or later. Stet's pages are experimental, and this one has only been tried in Chromium.

1. In this folder, run `stet run --watch`, and open the address that it prints, which is usually http://127.0.0.1:8080.
2. Press **Balm**. Put the pointer where the bear's neck meets its right shoulder, and make one quick, short drag down and to the left. Stop a third of the way to the spine.
3. Press the middle one of the awning's three rings. The rain runs round your green bank, falls through the itch, and carries it off the raised toe.
4. Wait about half a minute. The bear says "Ahhh. That's the spot.", and the last of the itch lands in the pink puddle.

Nothing is saved, so a reload brings a new bear. With a keyboard, the arrows move, Space presses and Shift hurries. C, B, M, R and U work the buttons, and ? opens the help. Sound is off until you turn it on.

## The rules

Each section says how a part of the game plays, and then what is proved of it. **Whatever isn't called proved is only tested,** or at most looked at. Distances are in the stage's units, and the stage is 640 wide and 1,000 high.

### The itch

The bear starts with 360 sparks, and **More itch** pours from a jar until it holds 800. Even a tap on a free spot pours one. Every spark shows inside the liquid, which is drawn inside the outline. It and the balm go over the face, so the last speck can be seen even in an eye or a rivulet.

Itch that leaves the bear drips pink, and each spark deepens the puddle's color. The puddle has no limit, but only its first 1,200 sparks glint.

A settled pool shimmers but doesn't travel. On a cool bear, clear of water and balm, its middle stays within 15 units for an hour at least. It has settled once its scratch has faded, which takes about half a minute. When the itch is in several pools, the largest stays put, and the others creep toward the rest.

These rules are proved:

- Itch is neither made nor lost. The sparks in the bear, on the toe, in the air and in the puddle add up to those that were poured, and after the first pool only the jar adds any.
- Every spark in the bear is on its fur, and can leave only from within 15 units of the toe. Unless the claw pushes it, it moves less than 10 units across or down in a step.
- Itch leaves only while the program finds that rain reaches the toe, so a dry bear under a shut awning stays dry and loses none. Whether it finds that rightly on a wet bear is only tested.
- Itch that has left lands within two drips, and stays in the puddle. The toe drips at least once in 0.6 seconds of play, even after the rain has stopped.
- Each picture traces a glint for every spark in the bear, and for the first 1,200 in the puddle.

### The claw

Drag the **Claw** through the itch, and it slips a short way aside, never across the air. Then it creeps back to the warm scratch, so a slow stroke lays a trail for it. The claw works where the pointer is, and its talons are drawn clear of the liquid, even on a slumped bear.

It pushes, cuts and heats only near its stroke, but scrubbing gives the whole bear a fever. The itch then runs everywhere, balm melts, and all the water dries within a second. Rain turns to steam until the bear calms.

It's proved that the claw never catches the itch. After any stroke, at any speed, the claw is at that stroke's end, and no spark is within 32 units of it. In a frame with no stroke of it, the claw is off the bear.

### Balm

**Balm** goes where it's dabbed, and holds the itch fast, though the claw cuts through it. Heat at any part of a patch melts that whole patch and no other, and leaves no trace. A dab that lands on melting balm stops the thaw for 96 units around it.

These rules are proved, and they hold in any rain:

- A spark on sticky balm stays just where it is, unless that balm goes or the claw comes within 32 units.
- Without the claw, a cool bear stays cool, and keeps all of its balm unless some was melting already.
- In each step, sticky balm that's hot starts to melt. Any other stays as it is, until a thaw spreads to it or the claw cuts it. That a scratch or a fever makes it hot is only tested.
- A dab stops no thaw unless it lands on melting balm.

### Rain

Press a ring to part the awning at that seam, and again to close it. **Rain** parts the left seam, or closes them all. Each seam's rivulet keeps to its own parting in the fur, down to the one toe that drips. The partings miss the first pool, but patient strokes toward any rivulet get every spark into the puddle, even after a scrubbing. The fur dries once the awning is shut.

- Water stays on the fur and off the balm, even in a pond. Where it meets sticky balm, it follows the edge downhill, or toward the toe if both ways are equal. From the edge's end it runs straight down, along any balm or outline in its way, until it meets any parting. Rain that lands on balm splashes off.
- New balm turns a rivulet within a second, and the stretch that it has left dries. When balm goes, its pond runs off and the water finds its way afresh. A cool bear with no balm has every rivulet back in its parting.
- Water with no way down fills a pond, and spills over the lowest lip. If that's more than 30 units above the bottom, the pond fills to 30 and is a dead end. Water in the raised foot goes on to the toe, unless balm is in the way. A pond that's no longer fed dries within ten seconds.
- A rivulet carries loose itch, and takes most of it past a bank. At a dead end the itch stays, until it's lured or melted out.
- Water finds its way on a grid of 4 units, and keeps 5 from the outline, so it may take a narrower crack for a closed one. Another narrow crack may let the water through, but hold up the itch.

It's proved that a seam never opens or shuts by itself, even in a fever. A rivulet is a chain of points, and it's also proved that no frame ends with water at one that's on sticky balm. That the points are close together, with bare fur between them, is only tested.

### Undo

A smear is the balm that's laid from one press to its release, even if the tool changes on the way, so a tap is one. A press on the wall counts only if it's near enough, or held long enough, to put balm on the fur that can be seen. Otherwise it leaves nothing and stops no thaw.

**Undo** takes the latest smear off at once, whichever tool is chosen, and leaves older balm with its exact outline. It changes neither the seams nor the tool. Where older balm doesn't hold a stuck spark by itself, the smear stays, within 30 units of that spark, as ordinary balm. A thaw that has spread to older balm goes on, and one that the smear stopped stays stopped.

There's one step, which pulling a ring doesn't use up, and no redo. The button is dimmed, and U does nothing, before the first smear, while one is being drawn or balm is pressed anywhere, and from an undo until the next smear. It stays lit if the smear melts away.

Undo goes back to a record of the older balm, and these rules are proved:

- It frees no spark, makes balm nowhere thicker, sets none melting, and leaves the itch, the warmth and the rain alone.
- It takes off all that was laid since the record, except at the four corners of the balm's grid around a held spark. It keeps the record's sticky balm that hasn't melted.
- It does nothing while balm is pressed, or a second time.
- Waiting or using another tool leaves the record alone. In each step of a press of balm, the record is of the balm from before that press if it counts, and is still the earlier one if it doesn't.
- Balm gets thicker nowhere, not even by an unseen film, unless the latest press counts as a smear.

Which presses count is only tested, and so is the page's word on where each one begins. An earlier smear is safe only if those are right.

### The page

- Every tap counts, in order. One that no frame has drawn by the next press or undo lasts a thousandth of a second, which is enough for a dab, a claw's print or a spark. It's proved that a waiting stroke stays as it is until the page takes it, and every new press checks that it has been taken.
- The right mouse button starts no press, but a press may last until every button is let go. It ends if the window loses the focus. A shortcut that's held down works once.
- No button, key, interruption or change of window loses the itch. The picture comes back after a reset of the GPU.
- Each of the bear's remarks stays for at least 0.9 seconds. Its speech is narrow, to fit left of the rain. In a small window it sticks out past the awning, and the street's rain keeps off that strip.
- The street reflects the bear, its scratches, balm and water, but not its itch.
- The picture describes the itch for a screen reader, and the icons and words show in high-contrast colors. If the device asks for less motion, the bear stops fidgeting, though the liquids still move.
- In a wide window that's no more than 480 pixels high, the Undo button is under the title. One that's smaller than 568 by 320 may cut off some text.

## Check it

    stet prove                       # proves the claims
    stet test                        # runs the tests, and needs Chromium
    stet test --scripts              # adds those in test/, and needs Python 3.10 or later
    stet run slow/left_alone.stet    # leaves the first pool alone for an hour of play
    stet release                     # writes the site to site/dist

The proofs have these limits:

- They're about the simulation, and which glints are traced. They hold with any tool, but say nothing of a frame that panics, and none covers a pixel.
- A frame is worked out in steps of up to 20 ms. What's proved of each step isn't proved of the whole frame.
- They take the program's word for where the fur is, and where balm is sticky. That these match what you see is only tested.
- The compiler checks that the page adds itch only in a frame, makes a new bear only in `first_world`, and takes balm back only in `play.undo`. It doesn't check when the page calls those last two.

The tests play whole games, try rivulets on generated heaps of balm, and compare random games of smearing and undoing with a slow model. Page tests use a mouse, fingers and keys, and read the canvas's pixels. The scripts hold frames back, wipe the canvases and measure contrast. The sounds are run by a test, but nobody has listened to them. The reflections and most of the expressions have only been looked at.

## The code

- site/src/rules has the simulation, with no vars or views. Start at world.stet, whose claims use the conditions in promises.stet. The lemmas are in proofs/, and the helpers for whole-game tests are in games.tests.
  - warmth.stet, urges.stet and liquid.stet only suggest how sparks should move. itch.stet decides, so tuning them can't break a proved rule.
  - balm.stet sticks and melts, smears.stet lays it, and older_balm.stet takes a smear off.
  - The water's files read in the order seams, descent, course, pond and rain.
- site/src/paint draws it, starting from scene.stet.
- The rest of site/src is the page. play.stet has its state, and stage.stet has the frame loop.

The page uses Stet's look, icons, dialog and shortcuts. It leaves out tooltips, since a finger can't hover and the chosen tool's advice always shows. It leaves out toasts, since the bear's remark has to stay beside its head.
