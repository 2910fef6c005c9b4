// What the monitor is showing.
import ./desk
import ./replay/position { ball_on_screen, next_shown, recording_time, reel_time }

// The poster is a still of the top pick. `head` is a time in the recording, in milliseconds.
type Cue = poster | reel(head: Int)

var cue = Cue.poster
pub var is_playing = false
pub var speed = 2

live spans = desk.highlights.reel.footage.clips

// A change to the rules can take the footage from under the head, which then moves to the next
// clip.
live reel_head: Int? = if @cue is :reel(head) { next_shown(@spans, head) } else { none }

pub live is_poster = @reel_head is none
pub live head = @reel_head else still_of(top_pick())
pub live elapsed = if @is_poster { 0 } else { reel_time(@spans, @head) }

live clip_index = desk.clips.find_where(clip => clip.span.has(@head / 1000))
pub live clip_number: Size? = @clip_index.map(index => index + 1)

// The ball that's on the screen.
pub live ball: Size = if not @is_poster and @clip_index is some(index) {
  ball_on_screen(desk.clips[index], desk.game, @head) else top_pick()
} else {
  top_pick()
}

fn top_pick() -> Size {
  desk.highlights.decisions.first_where(decision => decision.verdict == :kept)?.pick.ball else 0
}

// A ball's last instant shows its whole story: where it went, and what it did to the score.
fn still_of(at: Size) -> Int { desk.game.balls[at].action.end * 1000 - 1 }

pub fn toggle() {
  if @is_poster { @cue = :reel(0) }
  @is_playing = not @is_playing and not @spans.is_empty()
}

pub fn seek(seconds: Int) {
  if recording_time(@spans, seconds * 1000) is some(head) { @cue = :reel(head) }
}

pub fn next_clip() {
  after = if @is_poster { 0 } else { @head + 1 }
  if @spans.first_where(span => span.start * 1000 >= after) is some(span) {
    @cue = :reel(span.start * 1000)
  }
}

// This goes to the start of the clip that's playing, unless it has only just begun.
pub fn previous_clip() {
  before = if @is_poster { 0 } else { @head - 1500 }
  @cue = :reel((@spans.last_where(span => span.start * 1000 < before)?.start else 0) * 1000)
}

pub fn set_speed(times: Int) { @speed = times }

pub fn rewind() { (@cue, @is_playing) = (:poster, false) }

task play {
  run while @is_playing

  var last_frame = await Window.next_frame()
  loop {
    now = await Window.next_frame()

    // A hidden tab gets no frames, and shouldn't miss half the reel when it comes back.
    advance((now - last_frame).round().to_int_clamped(0, 250) * @speed)
    last_frame = now
  }
}

fn advance(milliseconds: Int) {
  from = @reel_head else return rewind()
  @cue = :reel(next_shown(@spans, from + milliseconds) else return rewind())
}
