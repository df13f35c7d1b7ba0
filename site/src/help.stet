// The dialog that explains the page.
import widgets/dialog

var is_open = false

pub fn open() { @is_open = true }

// `children` is the list of shortcuts.
pub view Help(children: view()) {
  if @is_open {
    <dialog.Dialog aria-label="How to help a bear" on.close={@is_open = false}>
      <h2 tabindex="-1" autofocus>"How to help a bear"</h2>
      <p>
        <b class="tool-claw">"The claw"</b>
        " never catches the itch, but the itch loves a warm scratch. Start beside it, and lay a slow trail."
      </p>
      <p>
        <b class="tool-rain">"Rain"</b>
        " comes in wherever you pull one of the awning's three rings. Lure the itch into a rivulet, and it runs off the bear's toe."
      </p>
      <p>
        <b class="tool-balm">"Balm"</b>
        " holds the itch fast, until heat melts the whole patch. It also steers the rain, which follows its edge downhill. Smear a sloping bank to bring a rivulet to the itch."
      </p>
      <p>
        <b class="undo">"Undo"</b>
        " takes your latest smear of balm off the fur, and leaves older balm as it was. Any that's holding itch stays, until heat melts it. Undo goes back just one step."
      </p>
      <p>
        <b class="tool-rain">"A pond"</b>
        " fills where water has no way down. A shallow one spills over, but a deep one is a dead end, so lure the itch out or melt the dam. Scrubbing brings a fever, which boils all the water off until the bear calms."
      </p>
      <p>
        <b class="tool-jar">"Itch"</b>
        " is never lost, so whatever leaves the bear glows in the puddle. There's no hurry, and you can always pour more."
      </p>
      <details>
        <summary>"With a keyboard"</summary>
        <p>"Move with the arrow keys, and hold Space to press. Shift hurries."</p>
        children()
      </details>
      <footer>
        <button class="primary" on.click={@is_open = false}>"Back to the bear"</button>
      </footer>
    </dialog.Dialog>
  }
}
