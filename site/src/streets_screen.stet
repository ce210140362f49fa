// The neighborhood's streets.
import ../../src/sections
import ./layout { Shell }

view StreetsScreen() at "/" in Shell {
  live listed = await Server.sections.list()

  <main class="flow">
    <h1>"Streets"</h1>
    if @listed.is_empty() {
      <p class="empty">"The board hasn't listed the streets yet."</p>
    }
    <ul class="list">
      for section in @listed key section.name { <li>{section.name}</li> }
    </ul>
  </main>
}
