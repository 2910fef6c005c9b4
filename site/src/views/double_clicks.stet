// Keeps the rest of a double click or tap from acting on whatever the first click brought up.
// Stet drops only the `click`, but a slider, a select and a field all act at the press.
import browser

// A lane of the map is one control, dots and all, and so is a dialog's backdrop.
const any_control = "button:not(.dot), input, select, label, dialog, .lane, .chart"

// A tap on a slider gets no count from the browser, and in some browsers no tap does. So one also
// repeats another if it's within this many pixels and this long of it.
const tap_reach = 30.0
const tap_interval = 500ms

data Lift { x: F64, y: F64, time: MonotonicTime }

var last_lift: Lift? = none
var is_mouse = true

// The control that was pressed last, not counting stray presses.
var aimed_at: Element? = none

// Whether the latest press is the rest of a double click, and is to be ignored.
pub var is_stray = false

pub fn guard() {
  document.on_pointerdown(event => note_pointer(event), capture: true)
  document.on_pointerup(event => note_lift(event), capture: true)

  // A tap sends these two as well, after it has ended.
  document.on_mousedown(event => {
    if @is_mouse or event.detail > 1 { note_press(event, is_repeat: event.detail > 1) }
    drop_if_stray(event)
  }, capture: true)

  document.on_click(event => drop_if_stray(event), capture: true)
}

fn note_pointer(event: browser.PointerEvent) {
  @is_mouse = event.pointer_type == "mouse"
  if @is_mouse { return }
  is_repeat = @last_lift is some(lift)
    and Clock.monotonic() - lift.time < tap_interval
    and (event.client_x - lift.x).hypot(event.client_y - lift.y) < tap_reach
  note_press(event, is_repeat)
}

fn note_lift(event: browser.PointerEvent) {
  if @is_mouse { return }
  @last_lift = Lift { x: event.client_x, y: event.client_y, time: Clock.monotonic() }
}

// A control that stays put, but then acts on something else, has to say `data-single-click`.
fn note_press(event: MouseEvent, is_repeat: Bool) {
  control = event.target?.as<Element>()?.closest(any_control)
  @is_stray = is_repeat
    and @aimed_at is some(first)
    and (control != first or first.has_attribute("data-single-click"))
  if not @is_stray { @aimed_at = control }
}

// A click from the keyboard has a count of 0.
fn drop_if_stray(event: MouseEvent) {
  if not @is_stray or event.detail == 0 { return }
  event.prevent_default()
  event.stop_propagation()
}
