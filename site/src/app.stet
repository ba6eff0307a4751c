import ./paw
import ./stage { Stage }

view Page() {
  <main class="dark" on.keydown.escape={paw.cancel()}><Stage/></main>
}
