// The picture, with the captions that a broadcast would put over it.
import icons { Icon }
import ../cricket/ball { Ball }
import ../cricket/commentary { headline, overs }
import ../cricket/game { Facts }
import ../cricket/tally { Step }
import ../desk
import ../playback
import ../reel/times { clock, timecode }
import ../replay/scene { decided_at, scene }
import ./ground { Ground }
import ./parts { SourceTag }

pub view Monitor() {
  live ball = desk.game.balls[playback.ball]
  live time = F64(playback.head) / 1000.0 - F64(@ball.action.start)
  live is_decided = @time >= decided_at(@ball)

  <div class="monitor">
    <Ground
      scene={scene(@ball, @time)}
      batting={@ball.batter.team}
      label={headline(desk.game, playback.ball)}
    />
    if playback.is_poster {
      <Poster/>
    } else {
      <p class="slate">
        if playback.clip_number is some(number) {
          "Clip {number} of {desk.clips.size}"
        } else {
          <em>"Not in the reel"</em>
        }
        " "
        <span>{timecode(playback.head / 1000)}</span>
      </p>
      if @is_decided { <Caption ball={@ball} at={playback.ball}/> }
      <ScoreBug ball={@ball} facts={desk.game.facts[playback.ball]} is_decided={@is_decided}/>
    }
  </div>
}

view Poster() {
  length = clock(desk.highlights.length())

  <div class="poster">
    <div>
      <small>"Match highlights"</small>
      <h2>{desk.game.outcome()}</h2>
      if desk.clips.is_empty() {
        <p>"There's nothing in the reel yet."</p>
      } else {
        <p>
          "{desk.clips.size.with_noun("clip", "clips")} from {desk.game.balls.size} balls, in {length}"
        </p>
      }
    </div>
    <button class="primary" disabled={desk.clips.is_empty()} on.click={playback.toggle()}>
      <Icon name={icons.play}/>"Watch the reel"
    </button>
  </div>
}

view Caption(ball: Ball, at: Size) {
  picked_by =
    desk.highlights.decisions.filter(decision => decision.is_in_reel() and decision.pick.ball == at)

  <div class="caption">
    if shout(ball) is some(word) {
      <strong class.out={ball.wicket is not none} class.six={ball.runs == 6}>{word}</strong>
    }
    <p>
      <span class="words">{headline(desk.game, at)}</span>
      <span class="tags">
        for place, decision in picked_by[..min(3, picked_by.size)] key place {
          <SourceTag source={decision.pick.source}/>
        }
      </span>
    </p>
  </div>
}

fn shout(ball: Ball) -> Text? {
  if ball.wicket is not none { return "Out" }
  match ball.runs {
    4 => "Four"
    6 => "Six"
    else => none
  }
}

// The score doesn't change until the viewer has seen why.
view ScoreBug(ball: Ball, facts: Facts, is_decided: Bool) {
  fn now(step: Step) -> Int {
    if is_decided { step.after } else { step.before }
  }

  <div class="bug team-{ball.batter.team.name}">
    <b>"{ball.batter.team.short} {now(facts.team_runs)}/{now(facts.team_wickets)}"</b>
    <span>"{overs(now(facts.team_balls))} ov"</span>
    <span>"{ball.batter.surname} {now(facts.batter_runs)} ({now(facts.batter_balls)})"</span>
    if facts.target is some(target) { <span class="target">"Target {target}"</span> }
    <span class="bowler">
      "{ball.bowler.surname} {now(facts.bowler_wickets)}/{now(facts.bowler_runs)}"
    </span>
  </div>
}
