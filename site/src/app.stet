// The page: the airport fills the window, and the controls float over it.
import ./page/stage { Stage }

view Page() {
  <main class="dark">
    <Stage/>
  </main>
}
