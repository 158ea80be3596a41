// The page: the airport fills the window, and the controls float over it.
import widgets/toasts
import widgets/tooltips
import ./page/heading { Heading }
import ./page/panel { Panel }
import ./page/stage { Stage }
import ./page/toolbar { Toolbar }

view Page() {
  <main class="dark">
    <Stage/>
    <Heading/>
    <Toolbar/>
    <Panel/>
    <toasts.ToastList/>
    <tooltips.Tooltips/>
  </main>
}
