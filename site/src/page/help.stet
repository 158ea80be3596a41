import widgets/dialog
import widgets/shortcuts
import ./commands

pub view Help() {
  <dialog.Dialog aria-label="How it works" on.close={commands.close_help()}>
    <h2>"How six colors reach 210 cities"</h2>
    <p>
      "No suitcase says where it's going. Its top sticker only has to make sense at the next "
      "junction, which looks that color up, picks an exit and pastes on another."
    </p>
    <ul>
      <li>"Each thread on a belt is one color in use. Zoom in to see it change at a junction."</li>
      <li>"Threads merge where journeys share the rest of their way."</li>
      <li>
        "Tap a junction, and press a sticker under Reads to repaint that line with a free color. "
        "Only what's pasted just before it changes too. A color that a suitcase is wearing stays."
      </li>
      <li>"A dashed thread's journey has closed, but a suitcase still needs its color."</li>
      <li>
        "A belt that's asked for a seventh color flashes amber if there's a way round, and red if "
        "not. Draw belts round those, and fewer journeys are refused."
      </li>
      <li>"A journey of yours that's refused waits its turn, and starts once it has a way."</li>
    </ul>
    <p>
      "Drag or use the arrows to move, and scroll, pinch or press + and - to zoom. To tap and draw "
      "without a pointer, press C."
    </p>
    <details><summary>"Keys"</summary><shortcuts.Sheet commands={commands.all}/></details>
    <footer>
      <button class="primary" autofocus on.click={commands.close_help()}>
        "Back to the belts"
      </button>
    </footer>
  </dialog.Dialog>
}
