// The neighborhood's streets.
import ../../src/sections
import ./layout { Shell }
import ./street_map { StreetMap }

view StreetsScreen() at "/" in Shell {
  live listed = await Server.sections.list()

  <main class="flow">
    <h1>"Streets"</h1>
    if @listed.sections.is_empty() {
      <p class="empty">"The board hasn't listed the streets yet."</p>
    } else {
      <StreetMap streets={@listed}/>
    }
  </main>
}
