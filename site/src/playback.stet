// What the monitor is showing.
import browser
import ./desk
import ./reel/clip { clip_showing }
import ./replay/frames { time_between }
import ./replay/on_screen { ball_on_screen, run_up }
import ./replay/position { next_shown, play_on, recording_time, reel_time }

// The poster is a still of the top pick. A single ball can be shown whether it's in the reel or
// not. `head` is a time in the recording, in milliseconds.
type Cue = poster | reel(head: Int) | single(ball: Size, head: Int)

var cue = Cue.poster
var is_running = false
pub var speed = 2

live spans = desk.highlights.spans

// A change to the plan can take the footage from under the head, which then moves to the next clip.
live showing: Cue = match @cue {
  :reel(from) => if next_shown(@spans, from) is some(shown) { :reel(shown) } else { :poster }
  :single(at, _) if at >= desk.game.balls.size => :poster
  else => @cue
}

pub live is_poster = @showing is :poster
pub live is_playing = @is_running and @showing is :reel(_)

pub live head: Int = match @showing {
  :reel(time) | :single(_, time) => time
  :poster => still_of(top_pick())
}

// The ball that's on the screen.
pub live ball: Size = match @showing {
  :reel(time) => ball_on_screen(desk.clips, desk.game, time) else panic("each clip has a ball")
  :single(at, _) => at
  :poster => top_pick()
}

pub live chosen_ball: Size? = if @showing is :single(at, _) { at } else { none }
pub live clip_number: Size? = if @is_poster { none } else { clip_showing(desk.clips, @ball) }
pub live elapsed = if @is_poster { 0 } else { reel_time(@spans, @head) }

fn top_pick() -> Size {
  desk.highlights.decisions.first_where(decision => decision.is_in_reel())?.pick.ball else 0
}

// A ball's last instant shows its whole story: where it went, and what it did to the score.
fn still_of(at: Size) -> Int { desk.game.balls[at].action.end * 1000 - 1 }

fn run_up_to(at: Size) -> Int { desk.game.balls[at].action.start * 1000 - run_up }

// Plays the reel from wherever the monitor is, or pauses it.
pub fn toggle() {
  @is_running = not @is_playing
  match @showing {
    :poster => @cue = :reel(0)
    :single(at, _) => @cue = :reel(next_shown(@spans, run_up_to(at)) else 0)
    :reel(_) => {}
  }
}

pub fn show_ball(at: Size) { (@cue, @is_running) = (:single(at, still_of(at)), false) }

pub fn replay_ball(at: Size) { (@cue, @is_running) = (:single(at, run_up_to(at)), true) }

// Moving about the reel carries on playing it only if it was the reel that was playing.
fn go_to(time: Int) { (@cue, @is_running) = (:reel(time), @is_playing) }

// Goes to this many seconds into the reel.
pub fn seek(seconds: Int) {
  if recording_time(@spans, seconds * 1000) is some(time) { go_to(time) }
}

pub fn next_clip() {
  after = if @is_poster { 0 } else { @head + 1 }
  if @spans.first_where(span => span.start * 1000 >= after) is some(span) {
    go_to(span.start * 1000)
  }
}

// This goes to the start of the clip that's playing, unless it has only just begun.
pub fn previous_clip() {
  before = if @is_poster { 0 } else { @head - 1500 }
  go_to((@spans.last_where(span => span.start * 1000 < before)?.start else 0) * 1000)
}

pub fn set_speed(times: Int) { @speed = times }

pub fn rewind() { (@cue, @is_running) = (:poster, false) }

task rewind_for_each_match {
  restart on desk.seed

  rewind()
}

var is_in_sight = true

task watch_visibility {
  loop {
    @is_in_sight = Window.is_visible()
    await Window.wait_for(["visibilitychange"])
  }
}

// The reel waits for a hidden tab, which then misses none of it.
task play {
  run while @is_running and @is_in_sight

  var last_frame = window.performance.now()
  loop {
    now = await Window.next_frame()
    advance(time_between(last_frame, now) * @speed)
    last_frame = now
  }
}

fn advance(milliseconds: Int) {
  later = @head + milliseconds
  match @showing {
    :poster => rewind()
    :reel(_) => @cue = :reel(play_on(@spans, @head, milliseconds) else return rewind())
    :single(at, _) => if later < still_of(at) { @cue = :single(at, later) } else { show_ball(at) }
  }
}
