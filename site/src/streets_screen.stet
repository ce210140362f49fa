// The neighborhood's streets.
import ../../src/sections
import ./layout { Shell }

view StreetsScreen() at "/" in Shell {
  live listed = await Server.sections.list()

  <main class="flow">
    <h1>"Streets"</h1>
    if @listed.sections.is_empty() {
      <p class="empty">"The board hasn't listed the streets yet."</p>
    }
    <ul class="list">
      for id, section in @listed.sections key id { <li>{section.name}</li> }
    </ul>
  </main>
}
