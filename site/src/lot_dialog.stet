// The form in which the board adds a lot or edits one.
import editing { Draft }
import widgets/dialog
import ../../share/streets { Streets }
import ../../src/lots
import ./layout { Field }

// `id` is none for a new lot.
pub view LotDialog(streets: Streets, id: Text?, on.close) {
  var draft = Draft.of(streets.lots.get(id else "")?.details())
  live title = if id is none { "Add a lot" } else { "Edit the lot" }

  <dialog.Dialog aria-label={@title} on.close={on.close()}>
    <form
      edits={edit @draft}
      key={id else ""}
      on.submit={
        if id is some(saved_id) {
          await Server.lots.update(saved_id, form)
        } else {
          _ = await Server.lots.add(form)
        }

        on.close()
      }
    >
      <h2>{@title}</h2>
      <Field label="Name" value={edit @draft.name} required autofocus autocomplete="off"/>
      <Field
        label="Spaces"
        hint="Number them from 1 in the lot, so that each car can find its own."
        type="number"
        min="1"
        value={edit @draft.spaces}
        required
      />
      <div class="fields">
        <Field label="First day lent" type="date" value={edit @draft.first_day} required/>
        <Field label="Last day lent" type="date" value={edit @draft.last_day} required/>
      </div>
      <small class="muted">
        "Cars come from 6 pm before the first day, and leave by 7 am after the last."
      </small>
      <label>
        "Beside"
        <select value={edit @draft.beside}>
          <option value="">"No section"</option>
          for section_id in streets.ids_by_name() {
            <option value={section_id}>{streets.name_of(section_id)}</option>
          }
        </select>
      </label>
      <label><input type="checkbox" checked={edit @draft.has_shuttle}/> "It has a shuttle"</label>
      <footer>
        <button type="button" on.click={on.close()}>"Cancel"</button>
        <button class="primary">"Save"</button>
      </footer>
    </form>
  </dialog.Dialog>
}
