// The rules, in order of priority.
import extra/sortable { Sortable }
import ../desk
import ../reel/explain { summary }
import ../rules/rule { Rule }
import ../rules/wording { sentence }
import ./parts { tone }

pub view RulesPane() {
  <section class="pane rules-pane" aria-label="Rules">
    <RuleList/>
  </section>
}

view RuleList() {
  <header>
    <h2>"Rules"</h2>
  </header>
  <p class="hint">"The reel fills from the top. Drag a rule to change its priority."</p>
  <Sortable
    items={desk.plan.rules}
    id={rule => rule.id}
    name={rule => rule.title()}
    label="Rules by priority"
    class="rules"
    on.move={desk.move_rule(value)}
  >
    view row(rule) { <RuleCard rule={rule}/> }
  </Sortable>
}

view RuleCard(rule: Rule) {
  rank = desk.plan.rules.find_where(other => other.id == rule.id) else return
  decisions = desk.highlights.decisions_from(:rule(rank))
  kept = decisions.count(decision => decision.verdict == :kept)

  <div class="rule {tone(:rule(rank))}" class.off={not rule.is_on}>
    <div class="body">
      <b class="title">"{rank + 1}. {rule.title()}"</b>
      <span class="sentence">{sentence(rule)}</span>
      <span class="summary">
        <span class="meter">
          <span style.width="{100 * kept / max(1, decisions.size)}%"></span>
        </span>
        if rule.is_on { {summary(decisions)} } else { "Switched off" }
      </span>
    </div>
    <input
      type="checkbox"
      role="switch"
      aria-label="Use {rule.title()}"
      checked={rule.is_on}
      on.change={desk.switch_rule(rule.id, checked)}
    />
  </div>
}
