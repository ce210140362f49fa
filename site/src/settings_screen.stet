// The board's settings for the whole neighborhood.
import editing { Draft }
import locale
import router
import text_search
import widgets/combobox
import widgets/toasts
import ../../src/neighborhood
import ./layout { Field, Shell }

view SettingsScreen() at "/settings" in Shell {
  live saved = await Server.neighborhood.settings()
  live zones = await Server.neighborhood.time_zones()
  var device_zone = locale.zone_name() else ""
  var draft = Draft.of(@saved).preset((edit new) => {
    if @saved.time_zone is none and @zones.has(@device_zone) { new.time_zone.set(@device_zone) }
  })

  var search = ""
  live matches = @zones.filter(zone => text_search.contains(option_for(zone).label, @search))

  <title>"Settings"</title>
  <main class="flow narrow">
    <h1>"Settings"</h1>
    <form
      class="card"
      edits={edit @draft}
      key={1}
      on.submit={
        await Server.neighborhood.update(form)
        toasts.show("The settings have been saved.", kind: :success)
        router.push("/")
      }
    >
      <div class="field">
        <label for="time-zone">"Time zone"</label>
        <combobox.SelectField
          id="time-zone"
          value={edit @draft.time_zone}
          options={@matches.map(option_for)}
          saved={@draft.time_zone.value().map(option_for)}
          on.search={@search = value}
          placeholder="Type a city, such as Denver"
          required
        />
      </div>
      <Field
        label="How residents can reach the board"
        hint="It's shown with each household's moves."
        placeholder="Maria Ortiz, 555-0142"
        value={edit @draft.board_contact}
      />
      <footer><button class="primary">"Save"</button></footer>
    </form>
  </main>
}

fn option_for(zone: Text) -> combobox.Option {
  combobox.Option { value: zone, label: zone.replace("_", " ") }
}
