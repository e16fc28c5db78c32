// The page.
import ./views/map { TownMap }
import ./views/panel { Panel }
import ./views/timeline { Timeline }

view Page() {
  <main class="dark">
    <Panel/>
    <TownMap/>
    <Timeline/>
  </main>
}
