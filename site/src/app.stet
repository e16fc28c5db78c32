// The page.
import ./views/map { TownMap }

view Page() {
  <main class="dark">
    <TownMap/>
  </main>
}
