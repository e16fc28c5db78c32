// The page. rules/ plans the morning, state/ holds what can change, scene/ draws the map, and
// views/ has the markup.
import widgets/toasts
import widgets/tooltips
import ./views/help { Help }
import ./views/map { TownMap }
import ./views/panel { Panel }
import ./views/shifts
import ./views/timeline { Timeline }
import ./views/toolbar { Toolbar }

view Page() {
  <main class="dark" on.keydown={help.press(event)}>
    <Panel/>
    <Toolbar/>
    <TownMap/>
    <Timeline/>
    <Help/>
    <toasts.ToastList class.on-top={shifts.needs_messages_on_top}/>
    <tooltips.Tooltips/>
  </main>
}
