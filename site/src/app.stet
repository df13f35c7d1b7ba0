import ./stage { Stage }
import ./title { Title }
import ./controls { Controls }
import ./play

view Page() {
  <main class="dark">
    <Stage/>
    <header><Title/></header>
    <p class="remark" role="status">{play.reaction.remark}</p>
    <Controls/>
  </main>
}
