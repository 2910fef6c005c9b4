// Moves between a time in the recording and a time in the reel. Both are in milliseconds here.
import ../cricket/game { Game }
import ../reel/footage { Span }
import ../reel/highlights { Clip }

// The first time from `head` on that the reel shows, or none if the reel is over by then.
pub fn next_shown(clips: [Span], head: Int) -> Int? {
  clip = try clips.first_where(clip => head < clip.end * 1000)
  max(head, clip.start * 1000)
}

// How much of the reel comes before this time in the recording.
pub fn reel_time(clips: [Span], head: Int) -> Int {
  clips.sum(clip => (head - clip.start * 1000).clamp(0, clip.length() * 1000))
}

pub fn recording_time(clips: [Span], reel_time: Int) -> Int? {
  var left = reel_time
  for clip in clips {
    if left < clip.length() * 1000 { return clip.start * 1000 + left }
    left -= clip.length() * 1000
  }

  none
}

// The picture stays on a ball until the bowler starts the run-up to the next one in its clip.
pub const run_up = 2500

pub fn ball_on_screen(clips: [Clip], game: Game, head: Int) -> Size? {
  clip = try clips.first_where(clip => clip.span.has(head / 1000))
  started = clip.balls.last_where(at => game.balls[at].action.start * 1000 - run_up <= head)
  if started is none { clip.balls.first() } else { started }
}
