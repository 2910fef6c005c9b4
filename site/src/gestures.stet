// Follows the pointer and the focus for the whole page, to tell what the editor means by them.
//
// A new control is safe if it keeps to these. A plain button, field or select needs nothing.
// - A slider is a `Slider`, from views/slider.stet, or else a swipe that starts on it moves it.
// - One that sends a stream of changes calls a function of the desk's that passes `is_gesture`, or
//   else each change is a step for Undo.
// - One that stays put, but acts on something else after each click, has
//   `data-control={gestures.acts_once}`.
// - Any other element that takes clicks has `data-control={gestures.area}`.
import browser

// The kinds of `data-control`. An area is a single control, with any buttons that are in it.
pub const acts_once = "acts-once"
pub const area = "area"

// A dialog is here for the sake of its backdrop.
const plain_controls = "button, input, select, label, dialog"

// A gesture is a drag or a burst of typing, and this is the number of the latest.
pub var current = 0

// The page's outermost element. A gesture ends at a press, when the focus moves, or when a slider
// or a field is let go, which sends `change`.
pub view Surface(children: view(), ...div) {
  // A press on a slider's track moves it before it gets the focus, and that's still one drag.
  var is_pressed = false

  <div
    on.mount={listen_ahead_of_controls()}
    on.change={end_gesture()}
    on.focusin={if not @is_pressed { end_gesture() }}
    on.pointerdown={
      @is_pressed = true
      end_gesture()
    }
    on.pointerup={@is_pressed = false}
    on.pointercancel={@is_pressed = false}
    ...
  >
    children()
  </div>
}

fn end_gesture() { @current += 1 }

// Stet drops only the `click` of a stray press, but a slider, a select and a field all act at the
// press itself. So these listeners hear each event before any control does.
fn listen_ahead_of_controls() {
  document.on_pointerdown(event => note_pointer_down(event), capture: true)
  document.on_pointerup(event => note_pointer_up(event), capture: true)

  // A tap sends these two as well, after it has ended.
  document.on_mousedown(event => {
    if @is_mouse or event.detail > 1 { note_press(event, is_repeat: event.detail > 1) }
    drop_if_stray(event)
  }, capture: true)

  document.on_click(event => drop_if_stray(event), capture: true)

  // The browser cancels a pointer when it takes it for a swipe.
  document.on_pointercancel(_ => @scrolling = :swiped, capture: true)
  document.on_scroll(_ => if @scrolling == :swiped { @scrolling = :coasting }, capture: true)
  document.on_scrollend(_ => @scrolling = :still, capture: true)
}

// A stray press is the rest of a double click or tap, on a control that the first click brought up
// or changed. A finger that lands while the page coasts on after a swipe is stopping it.
pub type Press = deliberate | stray | stopping_page

// The browser moves a slider under a finger whatever is dropped here, so a slider has to ask.
pub fn latest_press() -> Press {
  if @is_stray { return :stray }
  if @scrolling == :coasting { :stopping_page } else { :deliberate }
}

type Scrolling = still | swiped | coasting

// Where and when a finger or a pen left the screen.
data TouchEnd { x: F64, y: F64, time: MonotonicTime }

var scrolling = Scrolling.still
var is_mouse = true
var last_touch_end: TouchEnd? = none
var is_stray = false

// The control that was pressed last, not counting stray presses.
var last_control: Element? = none

// A tap on a slider gets no count from the browser, and in some browsers no tap does. So one also
// repeats another if it's within this many pixels and this long of it.
const tap_reach = 30.0
const tap_interval = 500ms

fn note_pointer_down(event: browser.PointerEvent) {
  @is_mouse = event.pointer_type == "mouse"
  if @is_mouse { return }
  is_repeat = @last_touch_end is some(end)
    and Clock.monotonic() - end.time < tap_interval
    and (event.client_x - end.x).hypot(event.client_y - end.y) < tap_reach
  note_press(event, is_repeat)
}

fn note_pointer_up(event: browser.PointerEvent) {
  @scrolling = :still
  if @is_mouse { return }
  @last_touch_end = TouchEnd { x: event.client_x, y: event.client_y, time: Clock.monotonic() }
}

fn note_press(event: MouseEvent, is_repeat: Bool) {
  control = control_under(event)
  @is_stray = is_repeat
    and @last_control is some(first)
    and (control != first or first.get_attribute("data-control") == acts_once)
  if not @is_stray { @last_control = control }
}

fn control_under(event: MouseEvent) -> Element? {
  target = try event.target?.as<Element>()
  target.closest("[data-control={area}]") else target.closest(plain_controls)
}

// A click from the keyboard has a count of 0.
fn drop_if_stray(event: MouseEvent) {
  if not @is_stray or event.detail == 0 { return }
  event.prevent_default()
  event.stop_propagation()
}
