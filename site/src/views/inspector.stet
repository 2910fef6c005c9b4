// All about one ball: the facts that were derived for it, and what each rule made of them.
import icons { Icon }
import ../cricket/commentary { headline, reference }
import ../desk
import ../playback
import ../reel/clip { clip_showing }
import ../reel/explain { shown_in }
import ../reel/picks { Source }
import ../rules/rule { Rule }
import ../rules/wording { capitalized, evidence, phrase }
import ./marks { MarkButtons, PinRefusal }
import ./parts { BallMark, SourceTag }

pub view Inspector(at: Size) {
  ball = desk.game.balls.get(at) else return
  showing = desk.reels.filter_map(reel => if reel.highlights.shows_ball(at) {
    some(reel.name)
  } else {
    none
  })

  <div class="inspector">
    <header>
      <button
        class="icon small ghost"
        aria-label="Previous ball"
        disabled={at == 0}
        on.click={playback.show_ball(at - 1)}
      >
        <Icon name={icons.chevron_left}/>
      </button>
      <p class="place">
        "{reference(ball)}, "
        if clip_showing(desk.clips, at) is some(number) {
          "in clip {number}"
        } else {
          "not in the reel"
        }
      </p>
      <button
        class="icon small ghost"
        aria-label="Next ball"
        disabled={at + 1 == desk.game.balls.size}
        on.click={playback.show_ball(at + 1)}
      >
        <Icon name={icons.chevron_right}/>
      </button>
    </header>
    <h2><BallMark ball={ball}/><span class="headline">{headline(desk.game, at)}</span></h2>
    <p class="shown-in">{shown_in(showing)}</p>
    <div class="buttons">
      <MarkButtons at={at}/>
      <button class="small" on.click={playback.replay_ball(at)}>
        <Icon name={icons.rotate_ccw}/>"Replay"
      </button>
    </div>
    <PinRefusal at={at}/>
    <StateOfPlay at={at}/>
    <h3>"What each rule made of it"</h3>
    if desk.is_pinned(at) {
      <div class="trial"><SourceTag source={:pin}/><Verdicts source={:pin} at={at}/></div>
    }
    for rank, rule in desk.plan.rules { <Trial rule={rule} rank={rank} at={at}/> }
  </div>
}

view StateOfPlay(at: Size) {
  (ball, facts) = (desk.game.balls[at], desk.game.facts[at])

  <dl>
    <div><dt>"Score"</dt><dd>"{facts.team_runs.after}/{facts.team_wickets.after}"</dd></div>
    <div>
      <dt>{ball.batter.surname}</dt>
      <dd>"{facts.batter_runs.after} off {facts.batter_balls.after}"</dd>
    </div>
    <div>
      <dt>{ball.bowler.surname}</dt>
      <dd>"{facts.bowler_wickets.after} for {facts.bowler_runs.after}"</dd>
    </div>
    <div><dt>"Partnership"</dt><dd>"{facts.partnership.after}"</dd></div>
    <div><dt>"This over"</dt><dd>"{facts.over_runs.after}"</dd></div>
    if facts.runs_needed() is some(runs) and facts.balls_left() is some(balls) {
      <div><dt>"Had needed"</dt><dd>"{runs} off {balls}"</dd></div>
    } else {
      <div><dt>"Speed"</dt><dd>"{ball.speed} km/h"</dd></div>
    }
  </dl>
}

view Trial(rule: Rule, rank: Size, at: Size) {
  decisions =
    desk.highlights.decisions_from(:rule(rank)).filter(decision => decision.pick.ball == at)

  <div class="trial">
    <p>
      <SourceTag source={:rule(rank)}/> if not desk.terms.setting(rule.id).is_on {
        <span class="hint">" is switched off"</span>
      }
    </p>
    for place, clause in rule.clauses key place {
      found = clause.finding_at(desk.game, at)
      <p class="check" class.holds={found.holds}>
        <span role="img" aria-label={if found.holds { "True" } else { "False" }}>
          if found.holds { "✓" } else { "✕" }
        </span>
        <span>
          {capitalized(phrase(clause))}
          if evidence(clause, found, desk.game, at) is some(fact) { " " <small>{fact}</small> }
          if decisions.any(decision => decision.pick.set_aside.has(clause)) {
            " " <small>"Set aside, since you left out one of its balls"</small>
          }
        </span>
      </p>
    }
    <Verdicts source={:rule(rank)} at={at}/>
  </div>
}

// A ball can also be an earlier part of a pick that was made on a later one.
view Verdicts(source: Source, at: Size) {
  for decision in desk.highlights.decisions_from(source) key decision.pick.ball {
    if not decision.pick.balls.has(at) { continue }
    is_in = decision.is_in_reel()
    <p class="verdict">
      <span class="badge" class.success={is_in} class.warning={not is_in}>
        if is_in { "In" } else { "Cut" }
      </span>
      if decision.pick.ball != at {
        " It leads up to {desk.game.balls[decision.pick.ball].number()}."
      }
      " {explain.verdict(decision)}"
    </p>
  }
}
