// The form in which the board adds a section or edits one.
import editing { Draft }
import text_search
import widgets/combobox
import widgets/dialog
import ../../share/streets { SectionDetails, Streets }
import ../../src/sections
import ./layout { Field }

// `id` is none for a new section.
pub view SectionDialog(streets: Streets, id: Text?, on.close) {
  var draft = Draft.of(streets.sections.get(id else "")?.details())
  live title = if id is none { "Add a section" } else { "Edit the section" }

  <dialog.Dialog aria-label={@title} on.close={on.close()}>
    <form
      edits={edit @draft}
      key={id else ""}
      on.submit={
        if id is some(saved_id) {
          await Server.sections.update(saved_id, form)
        } else {
          _ = await Server.sections.add(form)
        }

        on.close()
      }
    >
      <h2>{@title}</h2>
      <Field label="Name" value={edit @draft.name} required autofocus autocomplete="off"/>
      <Field
        label="Spare parking spaces"
        hint="Number them from 1 on the street, so that each car can find its own."
        type="number"
        min="0"
        value={edit @draft.spare_spaces}
        required
      />
      if streets.sections.any((other, _) => other != id) {
        <JoinsField
          streets={streets}
          id={id}
          joins={@draft.joins.value() else []}
          on.change={@draft.joins.set(value)}
        />
      }
      <footer>
        <button type="button" on.click={on.close()}>"Cancel"</button>
        <button class="primary">"Save"</button>
      </footer>
    </form>
  </dialog.Dialog>
}

view JoinsField(streets: Streets, id: Text?, joins: [Text], on.change: List<Text>) {
  var search = ""
  live offered = streets.sections.keys().filter(other => {
    other != id and text_search.contains(streets.name_of(other), @search)
  })

  <div class="field">
    <label for="joins">"Joins"</label>
    <combobox.MultiSelect
      id="joins"
      chosen={options_for(streets, joins)}
      options={options_for(streets, @offered)}
      on.search={@search = value}
      on.change={on.change(value.map(option => option.value))}
    />
    <small class="muted">"The sections that a car can drive straight onto from this one."</small>
  </div>
}

fn options_for(streets: Streets, ids: [Text]) -> List<combobox.Option> {
  ids.map(id => combobox.Option { value: id, label: streets.name_of(id) })
}
