// A slider that a swipe can scroll past. Chromium moves its own as soon as a finger lands on it, so
// this holds the value back until the finger has gone sideways, or has lifted as a tap.
import browser
import ./double_clicks

// By the time that a finger has gone this many pixels, the browser has decided whether it scrolls.
const slop = 16.0

type Finger = away | undecided(from: PointerEvent, asked: Int?) | sliding | ignored

// The page coasts on after a swipe, and a finger that lands then is stopping it.
type Motion = still | swiped | coasting

var motion = Motion.still

pub fn watch_scrolling() {
  document.on_pointercancel(_ => @motion = :swiped, capture: true)
  document.on_scroll(_ => if @motion == :swiped { @motion = :coasting }, capture: true)
  document.on_scrollend(_ => @motion = :still, capture: true)
  document.on_pointerup(_ => @motion = :still, capture: true)
}

pub view Slider(number: Int, on.set: Int, ...input) {
  var finger = Finger.away
  var is_stopping_page = false

  fn land(at: PointerEvent) {
    @is_stopping_page = @motion == :coasting
    @finger = if not (at.touch or at.pen) {
      :away
    } else if double_clicks.is_stray {
      :ignored
    } else {
      :undecided(at, none)
    }
  }

  fn follow(to: PointerEvent) {
    :undecided(from, _) = @finger else return
    (across, down) = ((to.client_x - from.client_x).abs(), (to.client_y - from.client_y).abs())
    if to.id == from.id and across >= slop and across > down { @finger = :sliding }
  }

  fn lift(at: PointerEvent) {
    if @finger is :undecided(from, some(asked)) and not @is_stopping_page {
      if (at.client_y - from.client_y).abs() < slop { on.set(asked) }
    }

    @finger = :away
  }

  fn ask(asked: Int, handle: EventHandle) {
    if @finger is :away | :sliding { return on.set(asked) }
    if @finger is :undecided(from, _) { @finger = :undecided(from, asked) }

    // Stet doesn't redraw a slider that's in use, so the handle has to be put back here.
    if event_of(handle)?.target?.as<HTMLInputElement>() is some(field) { field.value = "{number}" }
  }

  <input
    type="range"
    value={number}
    on.input={ask(value, event.handle)}
    on.pointerdown={land(event)}
    on.pointermove={follow(event)}
    on.pointerup={lift(event)}
    on.pointercancel={@finger = :ignored}
    on.touchend={@finger = :away}
    on.touchcancel={@finger = :away}
    ...
  />
}
