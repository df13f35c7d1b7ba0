import ./stage { Stage }
import ./title { Title }
import ./controls { Controls }
import ./play
import ./help { Help }
import ./keyboard

view Page() {
  <main
    class="dark"
    on.keydown={
      keyboard.key_down(event)
      help.run_shortcut(event)
    }
    on.keyup={keyboard.key_up(event)}
  >
    <Stage/>
    <header><Title/></header>
    <p class="remark" role="status">{play.reaction.remark}</p>
    <Controls/>
    <Help/>
  </main>
}
