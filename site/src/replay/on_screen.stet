// Chooses the ball that the monitor shows at a time in the recording, which is in milliseconds.
import ../cricket/game { Game }
import ../reel/clip { Clip }
import ../reel/footage { shows }

// The picture stays on a ball until the bowler starts the run-up to the next one in its clip.
pub const run_up = 2500

pub fn ball_on_screen(clips: [Clip], game: Game, head: Int) -> Size? {
  // There's a ball on the screen at each time that `next_shown` can give, and it's that clip's own.
  claim (result is not none) == shows(clips.map(clip => clip.span), head / 1000)
  claim if result is some(ball) {
    any clip in clips { clip.span.has(head / 1000) and clip.balls.has(ball) }
  }

  clip = try clips.first_where(clip => clip.span.has(head / 1000))
  started = clip.balls.last_where(at => game.balls[at].action.start * 1000 - run_up <= head)
  if started is none { clip.balls.first() } else { started }
}
