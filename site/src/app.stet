import ./stage { Stage }
import ./title { Title }

view Page() {
  <main class="dark">
    <Stage/>
    <header><Title/></header>
  </main>
}
