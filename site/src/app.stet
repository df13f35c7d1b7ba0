import icons { Icon }
import ./controls { Controls, Shortcuts }
import ./help { Help }
import ./keyboard
import ./play
import ./rules/balm { Balm }
import ./rules/itch { Itch }
import ./rules/world { World }
import ./stage { Stage }
import ./title { Title }

// Starting over would lose the itch, so no handler or task makes a second world.
claim never uses World.new except [play.first_world]

// Nor does any add itch or wash it off behind the back of `World.advance`, which has the claims.
claim never uses Itch.pour except [play.first_world, World.advance]
claim never uses Itch.rinse_toe except [World.advance]

// No smear is taken back unless the person asks.
claim never uses Balm.thin_to except [play.undo]

view Page() {
  <main
    class="dark"
    on.keydown={
      keyboard.key_down(event)
      controls.run_shortcut(event)
    }
    on.keyup={keyboard.key_up(event)}
  >
    <Stage/>
    <header><Title/></header>
    <p class="remark" role="status">{play.reaction.remark}</p>
    if not play.has_opened_a_seam {
      <p class="ring-hint"><Icon name={icons.arrow_up}/>"Press a ring for rain"</p>
    }
    <Controls/>
    <Help><Shortcuts/></Help>
  </main>
}
