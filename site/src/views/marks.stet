// Pins a ball or leaves it out, for the ball's details, the lists and the keys.
import icons { Icon }
import widgets/toasts
import ../desk
import ../playback
import ../reel/picks { Mark }

const pin_refusal =
  "This ball is left out of every edition, so it can't be pinned until it's put back."

// Marking a ball can take it out of the reel, so the monitor is held on it.
pub fn mark_ball(at: Size, mark: Mark) {
  playback.show_ball(at)
  desk.toggle_mark(at, mark)

  // The key for pinning works even when the ball's buttons aren't in view.
  if mark == :pinned and desk.is_left_out(at) { toasts.show(pin_refusal, kind: :warning) }
}

pub view MarkButtons(at: Size) {
  <button
    class="small"
    aria-pressed={desk.is_pinned(at)}
    data-tip="Put this ball ahead of every rule, in this edition"
    disabled={desk.is_left_out(at)}
    on.click={mark_ball(at, :pinned)}
  >
    <Icon name={icons.pin}/>"Pin"
  </button>
  <button
    class="small"
    aria-pressed={desk.is_left_out(at)}
    data-tip="Keep this ball out of every edition, whatever the rules say"
    on.click={mark_ball(at, :left_out)}
  >
    <Icon name={icons.scissors}/>"Leave out"
  </button>
}

pub view PinRefusal(at: Size) {
  if desk.is_left_out(at) { <p class="hint">{pin_refusal}</p> }
}
