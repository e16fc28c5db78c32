// The page.
import widgets/toasts
import widgets/tooltips
import ./views/map { TownMap }
import ./views/panel { Panel }
import ./views/toolbar { Toolbar }
import ./views/timeline { Timeline }

view Page() {
  <main class="dark">
    <Panel/>
    <Toolbar/>
    <TownMap/>
    <Timeline/>
    <toasts.ToastList/>
    <tooltips.Tooltips/>
  </main>
}
