// The map of the streets, which every screen draws with its own closures and pins.
import extra/zoomable { Zoom, Zoomable }
import ../../share/days
import ../../share/days { Day }
import ../../share/lot { Lot }
import ../../share/streets { Section, Streets }
import ../../share/travel
import ./map_layout
import ./map_layout { Position }

// A label on a section or a lot, such as "Your home".
pub data Pin { place_id: Text, label: Text }

table Look | label: Str {
  open     | "Open"
  repaved  | "Repaved"
  closed   | "Closed"
  cut_off  | "Cut off"
}

const road_length = 128
const column_width = 188
const half_row_height = 42
const margin = 48
const bottom_margin = 72  // The frame's buttons mustn't cover the last row.

const readable_scale = 0.8

// These are in pixels, and repeat `.map` and `.frame` in street_map.css.
const map_border = 1
const phone_width = 640
const phone_frame_height = 288
const least_frame_height = 176  // 11rem
const most_frame_height = 544   // 34rem
const most_percent_of_window_height = 60

// These repeat `main.flow` in Stet's look. The padding is on each side, and counts in the width.
const most_page_width = 1216
const page_padding = 40
const phone_page_padding = 16

fn left_of(position: Position) -> Int { margin + position.column * column_width }
fn middle_of(position: Position) -> Int { margin + position.half_row * half_row_height }

fn size_of(positions: Map<Text, Position>) -> (Int, Int) {
  (right, bottom) =
    (positions.values().map(left_of).max() else 0, positions.values().map(middle_of).max() else 0)
  (right + road_length + margin, bottom + bottom_margin)
}

// `taken` has how many of each place's spaces are in use, for those who may see that. A lot is
// faded if it isn't lent on the `day`. A large map opens at the first of the `pins`.
pub view StreetMap(
  streets: Streets,
  day: Day? = none,
  closed: [Text] = [],
  repaved: [Text] = [],
  taken: Map<Text, Int> = Map(),
  pins: [Pin] = [],
  is_clickable: Bool = false,
  on.pick: Text,
) {
  live positions = map_layout.positions(streets)
  live cut_off = travel.cut_off(streets, closed)
  live size = size_of(@positions)

  // However small the whole map is drawn, it can be enlarged until it can be read.
  live most = max(8.0, F64(max(@size.0, @size.1)) / 200.0)
  var zoom = first_zoom(streets, pins.first()?.place_id else closed.first() else streets.entrance)

  <figure class="map" class.clickable={is_clickable}>
    <div class="frame" style.height="{@size.1 + 12}px">
      <Zoomable label="Map of the streets" zoom={edit @zoom} most={@most} fills={true}>
        <svg viewBox="0 0 {@size.0} {@size.1}" width={@size.0} height={@size.1}>
          <Barricade/>
          <path class="joins" d={joins_path(streets, @positions)}/>
          <path class="footpaths" d={footpaths(streets, @positions)}/>
          for id, section in streets.sections key id {
            position = @positions.get(id) else continue

            // A click is only a shortcut, since each screen has a control for the keyboard too.
            <g
              role="presentation"
              transform="translate({left_of(position)} {middle_of(position)})"
              on.click={on.pick(id)}
            >
              <Road
                section={section}
                look={look_of(id, closed, @cut_off, repaved)}
                taken={taken.get(id) else 0}
                is_entrance={id == streets.entrance}
              />
              if pins.first_where(pin => pin.place_id == id) is some(pin) {
                <PinLabel label={pin.label}/>
              }
            </g>
          }
          for id, lot in streets.lots key id {
            position = @positions.get(id) else continue
            <g transform="translate({left_of(position)} {middle_of(position)})">
              <ParkingLot
                lot={lot}
                is_lent={day is not some(shown) or lot.lent.has(shown)}
                taken={taken.get(id) else 0}
              />
              if pins.first_where(pin => pin.place_id == id) is some(pin) {
                <PinLabel label={pin.label}/>
              }
            </g>
          }
        </svg>
      </Zoomable>
    </div>
    <figcaption>
      for look in Look.all
          if look is :open or not (if look is :repaved { repaved } else { closed }).is_empty() {
        <span><i class="swatch {look.name}"></i>{look.label}</span>
      }
      <span><i class="swatch parking">"P"</i>"Spare spaces"</span>
      if not streets.lots.is_empty() {
        <span><i class="swatch outside"></i>"Lot outside the gate"</span>
      }
    </figcaption>
  </figure>
}

// A tall map is too small to read when it's whole, and so is a wide one on a phone. Those start
// zoomed in on what matters.
fn first_zoom(streets: Streets, focus_id: Str) -> Zoom {
  positions = map_layout.positions(streets)
  focus = positions.get(focus_id) else return Zoom()
  ((width, height), window) = (size_of(positions), Window.size())

  // The frame's size, in the map's units at a scale that can be read.
  (frame_width, frame_height) = largest_frame(window.0, window.1)
  (across, down) = (F64(frame_width) / readable_scale, F64(frame_height) / readable_scale)
  (wide_by, tall_by) = (F64(width) / across, F64(height) / down)
  if max(wide_by, tall_by) <= 1.0 or (window.0 > phone_width and wide_by >= tall_by) {
    return Zoom()
  }

  Zoom(
    max(wide_by, tall_by),
    center_on(left_of(focus), width, across),
    center_on(middle_of(focus), height, down),
  )
}

// The width and height that the styles allow the frame, in a window of that size.
fn largest_frame(window_width: Int, window_height: Int) -> (Int, Int) {
  if window_width <= phone_width {
    return (window_width - 2 * (phone_page_padding + map_border), phone_frame_height)
  }

  width = min(window_width, most_page_width) - 2 * (page_padding + map_border)
  height = window_height * most_percent_of_window_height / 100
  (width, height.clamp(least_frame_height, most_frame_height))
}

// Returns the fraction of the map to put in the middle, so that the frame doesn't pass its edges.
fn center_on(point: Int, whole: Int, frame: F64) -> F64 {
  half = min(frame / F64(whole), 1.0) / 2.0
  min(max(F64(point) / F64(whole), half), 1.0 - half)
}

fn look_of(id: Text, closed: [Text], cut_off: [Text], repaved: [Text]) -> Look {
  if closed.has(id) { return :closed }
  if cut_off.has(id) { return :cut_off }
  if repaved.has(id) { :repaved } else { :open }
}

// Each join is a curve through the gap beside a column, so it never crosses a section.
fn joins_path(streets: Streets, positions: Map<Text, Position>) -> Text {
  var path = ""
  for id, from in positions {
    for joined in (streets.sections.get(id)?.joins else []) {
      to = positions.get(joined) else continue
      (x, y, to_y) = (left_of(from) + road_length, middle_of(from), middle_of(to))
      if to.column > from.column {
        path.add(curve(from, to))
      } else if to.column == from.column and to_y > y {
        path.add("M{x} {y}C{x + 36} {y} {x + 36} {to_y} {x} {to_y}")
      }
    }
  }

  path
}

fn footpaths(streets: Streets, positions: Map<Text, Position>) -> Text {
  var path = ""
  for id, lot in streets.lots {
    (some(from), some(to)) = (positions.get(lot.beside else ""), positions.get(id)) else continue
    path.add(curve(from, to))
  }

  path
}

fn curve(from: Position, to: Position) -> Text {
  (x, y, to_y) = (left_of(from) + road_length, middle_of(from), middle_of(to))
  bend = (x + left_of(to)) / 2
  "M{x} {y}C{bend} {y} {bend} {to_y} {left_of(to)} {to_y}"
}

view Road(section: Section, look: Look, taken: Int, is_entrance: Bool) {
  <g class="road {look.name}" role="img" aria-label="{section.name}: {look.label}">
    <rect class="reach" x="0" y="-34" width={road_length} height="68"/>
    <rect class="surface" x="0" y="-11" width={road_length} height="22" rx="6"/>
    <path class="center-line" d="M10 0H{road_length - 8}"/>
    <text class="name" x={road_length / 2} y="-18">{section.name}</text>
    if is_entrance {
      <path class="gate" d="M-34 -4h16v-7l13 11l-13 11v-7h-16z"/>
      <text class="gate-label" x="-22" y="28">"Entrance"</text>
    }
    if section.spare_spaces > 0 { <Spaces count={section.spare_spaces} taken={taken}/> }
  </g>
}

view ParkingLot(lot: Lot, is_lent: Bool, taken: Int) {
  live dates = "{days.month_and_day(lot.lent.first)} to {days.month_and_day(lot.lent.last)}"
  live when = if is_lent { @dates } else { "Not lent that day" }
  live terms = if lot.has_shuttle { "{@when} · shuttle" } else { @when }

  <g class="lot" class.not-lent={not is_lent} role="img" aria-label="{lot.name}: a lot, {@terms}">
    <rect class="surface" x="0" y="-11" width={road_length} height="22" rx="2"/>
    <path class="bays" d="M15 0H{road_length - 8}"/>
    <text class="name" x={road_length / 2} y="-18">{shortened(lot.name)}</text>
    <Spaces count={lot.spaces} taken={taken}/>
    <text class="terms" x={road_length / 2} y="43">{@terms}</text>
  </g>
}

// A lot's name can be longer than a section's, and only that much fits.
fn shortened(name: Str) -> Text {
  if name.char_count() <= 24 { name } else { "{name.first_bytes(23)}…" }
}

view Spaces(count: Int, taken: Int) {
  <g class="spaces">
    <rect x="14" y="16" width="15" height="15" rx="3"/>
    <text class="sign" x="21.5" y="28">"P"</text>
    <text class="count" x="34" y="28">
      if taken > 0 { "{taken} of {count} taken" } else { "{count}" }
    </text>
  </g>
}

view PinLabel(label: Str) {
  live width = 18 + 7 * label.char_count()

  <g class="pin">
    <rect x={(road_length - @width) / 2} y="-10" width={@width} height="20" rx="10"/>
    <text x={road_length / 2} y="4">{label}</text>
  </g>
}

view Barricade() {
  <pattern
    id="barricade"
    width="16"
    height="16"
    patternUnits="userSpaceOnUse"
    patternTransform="rotate(45)"
  >
    <rect width="16" height="16" fill="#fff"/>
    <rect width="8" height="16" fill="#ea580c"/>
  </pattern>
}
