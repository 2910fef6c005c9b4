// What a clip should list, for the claims.
part of clip

// A clip lists, in match order, each ball that it shows any of, and it shows the whole of each.
pub spec fn lists_its_balls(clip: Clip, game: Game) -> Bool {
  is_ascending(clip.balls)
    and (every at in clip.balls { at < game.balls.size })
    and every at, ball in game.balls {
      if clip.balls.has(at) {
        clip.span.contains(ball.action)
      } else {
        clip.span.is_clear_of(ball.action)
      }
    }
}

// Its reasons are the picks that are in the reel and have one of its balls, in order of priority.
spec fn lists_its_reasons(clip: Clip, decisions: [Decision]) -> Bool {
  clip.reasons == decisions.filter(
    decision => decision.verdict == :kept and decision.pick.balls.any(ball => clip.balls.has(ball))
  )
}
