// The page.
import ./views/map { TownMap }
import ./views/timeline { Timeline }

view Page() {
  <main class="dark">
    <TownMap/>
    <Timeline/>
  </main>
}
