// Gentling the Kelpie: a game of pressure and release, on the shore of a loch.
import ./stage { Stage }

view Page() {
  <main class="dark">
    <Stage/>
  </main>
}
