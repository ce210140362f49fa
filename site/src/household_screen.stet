// Where a resident registers their household, and changes it.
import editing { Draft }
import icons { Icon }
import router
import widgets/toasts
import ../../share/household { Car, Household, max_cars }
import ../../share/places
import ../../share/streets { Streets }
import ../../src/households
import ../../src/sections
import ./layout { Field, Shell }
import ./street_map { Pin, StreetMap }

view HouseholdScreen() at "/household" in Shell {
  live saved = await Server.households.mine()
  live streets = await Server.sections.list()

  <title>"Your household"</title>
  <main class="flow">
    <hgroup>
      <h1>"Your household"</h1>
      <p>"Only you and the board can see this. One person registers for the whole household."</p>
    </hgroup>
    if @streets.sections.is_empty() {
      <p class="empty">"You can register once the board has listed the streets."</p>
    } else {
      <HouseholdForm saved={@saved} streets={@streets}/>
    }
  </main>
}

view HouseholdForm(saved: Household?, streets: Streets) {
  var draft =
    Draft.of(saved).preset((edit new) => if saved is none { _ = new.cars.add().id.set(0) })
  live takes_rides = @draft.takes_rides.value() == true
  live pins =
    reach_pins(streets, @draft.section_id.text(), @draft.walk_limit.value() else 0, @takes_rides)

  <form
    class="stack full"
    edits={edit @draft}
    key={saved is none}
    on.submit={
      if saved is none {
        await Server.households.register(form)
      } else {
        await Server.households.update(form)
      }

      toasts.show("Your household has been saved.", kind: :success)
      router.push("/cars")
    }
  >
    <div class="columns">
      <div class="card stack">
        <h2>"Your home"</h2>
        <Field label="Address" value={edit @draft.address} required autocomplete="street-address"/>
        <label>
          "Section"
          <select value={edit @draft.section_id} required>
            <option value="">"Choose one, or click it on the map"</option>
            for id in streets.ids_by_name() {
              <option value={id}>{streets.name_of(id)}</option>
            }
          </select>
        </label>
        <Field
          label="How many sections can you walk?"
          hint="The next section is 1. Go by whoever finds walking hardest."
          type="number"
          min="0"
          value={edit @draft.walk_limit}
          required
        />
        <div class="field">
          <label>
            <input type="checkbox" checked={edit @draft.takes_rides}/> "We agree to take rides"
          </label>
          <small class="muted">
            "If nothing within your walk is free, your cars may go to any lot that has a shuttle, and its driver is given your address. You can withdraw, unless work that has begun depends on it."
          </small>
        </div>
        if @draft.walk_limit.value() == 0 and not @takes_rides and not @draft.cars.is_empty() {
          <p class="alert warning">
            "With 0 and no rides, no closure that cuts off your home can be confirmed."
          </p>
        }
      </div>
      <CarFields cars={edit @draft.cars}/>
    </div>
    <div class="row"><button class="primary">"Save"</button></div>
    <h2>"Where you could be asked to park"</h2>
    <StreetMap
      streets={streets}
      pins={@pins}
      is_clickable={true}
      on.pick={@draft.section_id.set(value)}
    />
  </form>
}

// Shows how far the limit reaches, which is hard to picture from a number.
fn reach_pins(streets: Streets, home: Text, walk_limit: Int, takes_rides: Bool) -> List<Pin> {
  var pins = List<Pin>()
  for place_id, steps in places.walks_from(streets, home) {
    if steps > walk_limit { break }
    pins.push(Pin { place_id, label: if steps == 0 { "Your home" } else { "{steps} away" } })
  }

  for place_id in streets.shuttled_lots() {
    if takes_rides and not pins.any(pin => pin.place_id == place_id) {
      pins.push(Pin { place_id, label: "A ride" })
    }
  }

  pins
}

view CarFields(edit cars: Draft<List<Car>>) {
  <div class="card stack">
    <h2>"Your cars"</h2>
    if @cars.is_empty() {
      <p class="muted">"With no cars, you'll still see when your home is cut off."</p>
    }
    for i, car in @cars {
      <div class="car-row">
        <Field label="Car {i + 1}" placeholder="Blue Civic" value={edit @cars[i].name} required/>
        <button
          type="button"
          class="ghost icon"
          aria-label="Remove car {i + 1}"
          on.click={_ = @cars.remove(i)}
        >
          <Icon name={icons.x}/>
        </button>
      </div>
    }
    <div class="row">
      <button
        type="button"
        disabled={@cars.size >= max_cars}
        on.click={@cars.add().id.set(Random.below(1 << 50))}
      >
        <Icon name={icons.plus}/>
        "Add a car"
      </button>
    </div>
  </div>
}
