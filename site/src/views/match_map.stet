// The whole match from left to right: the score on top, and below it a lane of picks for each rule.
import ../cricket/commentary { headline, reference, score_line }
import ../cricket/game { Game }
import ../desk
import ../gestures
import ../playback
import ../reel/highlights { Decision }
import ../reel/picks { Source }
import ./parts { title, tone }
import ./results { inspect }

// Every ball has the same width. This is a percentage of the map's, and may be part of a ball.
fn across(balls: F64) -> F64 { 100.0 * balls / F64(desk.game.balls.size) }

fn middle_of(at: Int) -> F64 { across(F64(at) + 0.5) }

pub view MatchMap() {
  <section class="map" aria-label="Match map">
    <header>
      <h2>"Match map"</h2>
      <p class="hint legend">
        <span><i class="dot kept"></i>"In the reel"</span>
        <span><i class="dot"></i>"Cut"</span>
        <span>"Click any ball to see why."</span>
      </p>
    </header>
    <div class="lanes">
      <div class="overlay">
        for clip in desk.clips {
          <span
            class="band"
            style.left="{across(F64(clip.balls[0]))}%"
            style.width="{across(F64(clip.balls.size))}%"
          ></span>
        }
        if not playback.is_poster {
          <span class="cursor" style.left="{middle_of(playback.ball)}%"></span>
        }
      </div>
      <span class="label">"Score"</span>
      <ScoreChart/>
      if not desk.highlights.decisions_from(:pin).is_empty() { <Lane source={:pin}/> }
      for rank, rule in desk.plan.rules {
        if desk.terms.setting(rule.id).is_on { <Lane source={:rule(rank)}/> }
      }
    </div>
  </section>
}

fn inspect_at(x: F64, width: F64) {
  size = desk.game.balls.size
  inspect((x / width * F64(size)).floor().to_int_clamped(0, size - 1))
}

view ScoreChart() {
  live scores = desk.game.scores()

  // The highest score stops short of the top, which leaves room for a wicket's dot.
  live top = 1.08 * F64(max(1, @scores.map(score => score.runs).max() else 0))

  <div
    class="chart"
    role="presentation"
    data-control={gestures.area}
    on.click={inspect_at(event.x, event.width)}
  >
    <svg
      viewBox="0 0 100 100"
      preserveAspectRatio="none"
      role="img"
      aria-label="Each side's score as its innings went on"
    >
      for index, score in @scores key index {
        <polygon class="worm team-{score.team.name}" points={outline(desk.game, index + 1, @top)}/>
      }
    </svg>
    for at, ball in desk.game.balls key at {
      facts = desk.game.facts[at]
      if ball.wicket is not none {
        <i
          class="fall"
          style.left="{middle_of(at)}%"
          style.bottom="{100.0 * F64(facts.team_runs.after) / @top}%"
        ></i>
      }
      if desk.game.balls.get(at - 1)?.innings != some(ball.innings) {
        <b class="side team-{ball.batter.team.name}" style.left="{across(F64(at))}%">
          "{ball.batter.team.short} {score_line(@scores[ball.innings - 1])}"
        </b>
      }
      if ball.is_legal() and facts.team_balls.after is 30 | 60 | 90 {
        <small class="tick" style.left="{across(F64(at + 1))}%">"{ball.over + 1} ov"</small>
      }
    }
  </div>
}

// The area under one innings' score, in a square of 100 by 100.
fn outline(game: Game, innings: Int, top: F64) -> Text {
  var points = List<Text>()
  ball_width = 100.0 / F64(game.balls.size)
  for at, facts in game.facts {
    if game.balls[at].innings != innings { continue }
    (left, right) = ((ball_width * F64(at)).to_fixed(2), (ball_width * F64(at + 1)).to_fixed(2))
    if points.is_empty() { points.push("{left},100") }
    points.push("{right},{(100.0 - 100.0 * F64(facts.team_runs.after) / top).to_fixed(2)}")
    if facts.ends_innings { points.push("{right},100") }
  }

  points.join(" ")
}

// The ball whose middle is nearest, and the earlier on a tie. `position` is measured in balls, and
// is rounded to a hundredth of one so that a tie is exact.
fn nearest(balls: [Size], position: F64) -> Size? {
  hundredths = try (100.0 * position).round().to_int()
  balls.min_by(at => ((100 * at + 50 - hundredths).abs(), at))
}

view Lane(source: Source) {
  live decisions = desk.highlights.decisions_from(source)

  // How far along the lane the pointer last was, from 0 to 1, or none if that was on no dot.
  var pointer: F64? = none

  // Dots overlap, so the one that's meant isn't always the one that's drawn on top.
  live aimed_at: Size? = if @pointer is some(along) {
    nearest(@decisions.map(decision => decision.pick.ball), along * F64(desk.game.balls.size))
  } else {
    none
  }

  fn follow(to: PointerEvent) {
    @pointer = if to.target_is_self { none } else { to.x / to.width }
  }

  <span class="label {tone(source)}">{title(source)}</span>
  <div
    class="lane {tone(source)}"
    role="presentation"
    data-control={gestures.area}
    on.pointerover={follow(event)}
    on.pointermove={follow(event)}
    on.click={if @aimed_at is some(at) { inspect(at) } else { inspect_at(event.x, event.width) }}
  >
    for decision in @decisions key decision.pick.ball {
      <Marker decision={decision} is_aimed_at={@aimed_at == decision.pick.ball}/>
    }
  </div>
}

// The lists reach every pick by keyboard, so these hundreds of dots stay out of the Tab order.
// A screen reader's click has a count of 0, and is the only kind that the lane doesn't handle.
view Marker(decision: Decision, is_aimed_at: Bool) {
  (first, at) = (decision.pick.balls[0], decision.pick.ball)
  ball = desk.game.balls.get(at) else return
  is_in = decision.is_in_reel()

  if first < at {
    <span
      class="lead-up"
      style.left="{middle_of(first)}%"
      style.width="{across(F64(at - first))}%"
    ></span>
  }
  <button
    class="plain dot"
    class.kept={is_in}
    class.aimed-at={is_aimed_at}
    tabindex="-1"
    style.left="{middle_of(at)}%"
    aria-label="{title(decision.pick.source)} at {reference(ball)}, {if is_in { "in" } else { "cut" }}"
    data-tip="{reference(ball)}: {headline(desk.game, at)}"
    on.click={
      if event.click_count > 0 { return }
      event.stop_propagation()
      inspect(at)
    }
  ></button>
}
