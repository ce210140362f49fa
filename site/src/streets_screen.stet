// The neighborhood's streets.
import ../../src/sections
import ./layout { Layout }

view StreetsScreen() at "/" in Layout {
  live listed = await Server.sections.list()

  <header>
    <h1>"Streets"</h1>
    <button on.click={Server.sign_out("/")}>"Sign out"</button>
  </header>
  if @listed.is_empty() {
    <p class="empty">"The board hasn't listed the streets yet."</p>
  }
  <ul class="list">
    for section in @listed key section.name { <li>{section.name}</li> }
  </ul>
}
