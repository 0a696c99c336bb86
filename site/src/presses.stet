// Drops the second half of a double click or tap, before any control hears of it.
import browser

const most_milliseconds = 500.0
const most_pixels = 24.0

// A control says `data-repeats` if quick presses on it should each count.
const repeating = "[data-repeats]"

// The last press, whether or not it counted.
var last: MouseEvent? = none
var has_pressed_repeating = false

pub fn drop_doubles() {
  window.on_click(event => drop_if_double(event), capture: true)

  // A press that's dropped mustn't take the focus from where the first one put it.
  window.on_mousedown(
    event => if is_on(event, "button") and is_double(event) { event.prevent_default() },
    capture: true,
  )
}

fn drop_if_double(click: MouseEvent) {
  // A key's click has no count, and a label passes its click on to its field.
  if click.detail == 0 or (is_on(click, "label") and not is_on(click, "input")) { return }
  if is_double(click) {
    click.prevent_default()
    click.stop_immediate_propagation()
    @has_pressed_repeating = false
  } else {
    @has_pressed_repeating = is_on(click, repeating)
  }

  @last = click
}

// This goes by when the presses were made. On a slow device, they're handled much further apart.
// Only a simulated browser makes two at one instant, and it has no places to compare.
fn is_double(press: MouseEvent) -> Bool {
  earlier = @last else return false
  if @has_pressed_repeating and is_on(press, repeating) { return false }
  0.0 < press.time_stamp - earlier.time_stamp < most_milliseconds
    and (press.client_x - earlier.client_x).hypot(press.client_y - earlier.client_y) < most_pixels
}

fn is_on(event: MouseEvent, selector: Str) -> Bool {
  event.target?.as<Element>()?.closest(selector) is not none
}
