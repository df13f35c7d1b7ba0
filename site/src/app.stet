import ./stage { Stage }
import ./title { Title }
import ./controls { Controls }

view Page() {
  <main class="dark">
    <Stage/>
    <header><Title/></header>
    <Controls/>
  </main>
}
