// A slider that a swipe can scroll past. Chromium moves its own as soon as a finger lands on it, so
// this holds the value back until the finger has gone sideways, or has lifted as a tap.
import browser
import ../gestures

// By the time that a finger has gone this many pixels, the browser has decided whether it scrolls.
const deciding_distance = 16.0

// `held_back` is the value that the browser has given the slider since the finger landed.
type Finger = away | undecided(from: PointerEvent, held_back: Int?) | sliding | ignored

pub view Slider(number: Int, on.set: Int, ...input) {
  var finger = Finger.away
  var is_stopping_page = false

  fn finger_down(at: PointerEvent) {
    press = gestures.latest_press()
    @is_stopping_page = press == :stopping_page
    @finger = if not (at.touch or at.pen) {
      :away
    } else if press == :stray {
      :ignored
    } else {
      :undecided(at, none)
    }
  }

  fn finger_move(to: PointerEvent) {
    :undecided(from, _) = @finger else return
    (across, down) = ((to.client_x - from.client_x).abs(), (to.client_y - from.client_y).abs())
    if to.id == from.id and across >= deciding_distance and across > down { @finger = :sliding }
  }

  fn finger_up(at: PointerEvent) {
    if @finger is :undecided(from, some(held_back)) and not @is_stopping_page {
      if (at.client_y - from.client_y).abs() < deciding_distance { on.set(held_back) }
    }

    @finger = :away
  }

  fn set_or_hold_back(wanted: Int, handle: EventHandle) {
    if @finger is :away | :sliding { return on.set(wanted) }
    if @finger is :undecided(from, _) { @finger = :undecided(from, wanted) }

    // Stet doesn't redraw a slider that's in use, so the handle has to be put back here.
    if event_of(handle)?.target?.as<HTMLInputElement>() is some(field) { field.value = "{number}" }
  }

  <input
    type="range"
    value={number}
    on.input={set_or_hold_back(value, event.handle)}
    on.pointerdown={finger_down(event)}
    on.pointermove={finger_move(event)}
    on.pointerup={finger_up(event)}
    on.pointercancel={@finger = :ignored}
    on.touchend={@finger = :away}
    on.touchcancel={@finger = :away}
    ...
  />
}
