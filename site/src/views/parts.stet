// Small pieces that several views share.
import ../cricket/ball { Ball }
import ../cricket/commentary { symbol }
import ../desk
import ../plan { colour_count }
import ../reel/explain { source_title, summary }
import ../reel/picks { Source }
import ../reel/terms { whole_share }
import ../rules/rule { Rule }

// The class that sets `--tone` to a source's colour.
pub fn tone(source: Source) -> HtmlName {
  :rule(rank) = source else return "tone-pin"
  "tone-{(desk.plan.rules.get(rank)?.colour else 0) % colour_count}"
}

pub fn title(source: Source) -> Text { source_title(source, desk.plan.rules) }

// How a rule fares in the open edition.
pub fn rule_summary(rule: Rule, rank: Size) -> Text {
  setting = desk.terms.setting(rule.id)
  decisions = desk.highlights.decisions_from(:rule(rank))
  fared: Text = if setting.is_on { summary(decisions) } else { "Switched off" }
  if setting.share < whole_share { "{fared} ({setting.share}% share)" } else { fared }
}

pub view SourceTag(source: Source) {
  <span class="source {tone(source)}">{title(source)}</span>
}

pub view BallMark(ball: Ball) {
  <span
    class="mark"
    class.wicket={ball.wicket is not none}
    class.four={ball.runs == 4}
    class.six={ball.runs == 6}
  >
    {symbol(ball)}
  </span>
}
