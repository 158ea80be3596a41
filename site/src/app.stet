// The page: the airport fills the window, and the controls float over it.
import widgets/toasts
import widgets/tooltips
import ./page/commands
import ./page/heading { Heading }
import ./page/help { Help }
import ./page/panel { Panel }
import ./page/stage { Stage }
import ./page/toolbar { Toolbar }

view Page() {
  <main class="dark" on.keydown={commands.press(event)}>
    <Stage/>
    <Heading/>
    <Toolbar/>
    <Panel/>
    if commands.shows_help { <Help/> }
    <toasts.ToastList/>
    <tooltips.Tooltips/>
  </main>
}
