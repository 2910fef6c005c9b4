// The rules, in order of priority.
import icons { Icon }
import extra/sortable { Sortable }
import widgets/dialog
import widgets/menus
import ../desk
import ../rules/recipes
import ../rules/rule { Rule }
import ../rules/wording { sentence }
import ./parts { rule_summary, tone }
import ./rule_editor { RuleEditor }

// The rule that's open in the editor, which takes the list's place.
var open_id: Int? = none

pub view RulesPane() {
  // Undo or another tab can take the open rule away, and a later rule may be given its id.
  task close_when_gone {
    run while @open_id is some(id) and not desk.plan.rules.any(rule => rule.id == id)

    @open_id = none
  }

  <section class="pane rules-pane" aria-label="Rules">
    if desk.plan.rules.find_where(rule => rule.id == @open_id) is some(rank) {
      <RuleEditor
        key={@open_id}
        rule={desk.plan.rules[rank]}
        rank={rank}
        on.close={close_editor()}
      />
    } else {
      <RuleList/>
    }
  </section>
}

fn close_editor() {
  id = @open_id.take() else return
  Window.focus(if desk.plan.rules.any(rule => rule.id == id) { "rule-{id}" } else { "add-rule" })
}

view AddRule() {
  <menus.Menu id="add-rule" class="small">
    view label() { <Icon name={icons.plus}/>"Add rule" }
    <menus.MenuItem on.click={@open_id = desk.add_rule(recipes.blank)}>
      "Write your own"
    </menus.MenuItem>
    <hr/>
    for recipe in recipes.extras + recipes.starters key recipe.name {
      if desk.plan.rules.any(rule => rule.clauses == recipe.clauses) { continue }
      <menus.MenuItem on.click={@open_id = desk.add_rule(recipe)}>{recipe.name}</menus.MenuItem>
    }
  </menus.Menu>
}

// Another tab can change the rules while the question is open, and then it's asked again.
action ask_to_restore_starters() {
  skip if running

  loop {
    at_stake = desk.plan.rules_and_settings()
    is_agreed = await dialog.confirm(
      "Go back to the starter rules?",
      detail: "{desk.plan.rules.size.with_noun("rule", "rules")} will be replaced."
        + " Each starter rule will be on, at 100%, in every edition. The editions and their pins stay."
        + " You can undo this until you reload or work in another tab.",
      accept: "Replace",
      is_destructive: true,
    )
    if not is_agreed { return }
    if desk.plan.rules_and_settings() == at_stake { break }
  }

  desk.restore_starter_rules()
}

view RuleList() {
  <header>
    <h2>"Rules"</h2>
    <AddRule/>
  </header>
  if desk.plan.rules.is_empty() {
    <p class="empty">"There are no rules yet. Add one to start picking highlights."</p>
  } else {
    <p class="hint">
      "The reel fills from the top. Drag a rule to change its priority, or click it to edit."
      " Each edition has its own switches and shares."
    </p>
  }
  <Sortable
    items={desk.plan.rules}
    id={rule => rule.id}
    name={rule => rule.title()}
    label="Rules by priority"
    class="rules"
    on.move={desk.set_rank(value.id, value.to.index)}
  >
    view row(rule) { <RuleCard rule={rule}/> }
  </Sortable>
  if not desk.has_plain_starters {
    <button class="small ghost" on.click={ask_to_restore_starters()}>
      "Go back to the starter rules"
    </button>
  }
}

view RuleCard(rule: Rule) {
  rank = desk.plan.rules.find_where(other => other.id == rule.id) else return
  decisions = desk.highlights.decisions_from(:rule(rank))
  setting = desk.terms.setting(rule.id)
  kept = decisions.count(decision => decision.is_in_reel())

  <div class="rule {tone(:rule(rank))}" class.off={not setting.is_on}>
    <button
      class="plain body"
      id="rule-{rule.id}"
      aria-label="Edit {rule.title()}"
      on.click={@open_id = rule.id}
    >
      <b class="title">"{rank + 1}. {rule.title()}"</b>
      <span class="sentence">{sentence(rule)}</span>
      <span class="summary">
        <span class="meter">
          <span style.width="{100 * kept / max(1, decisions.size)}%"></span>
        </span>
        {rule_summary(rule, rank)}
      </span>
    </button>
    <input
      type="checkbox"
      role="switch"
      aria-label="Use {rule.title()}"
      checked={setting.is_on}
      on.change={desk.switch_rule(rule.id, checked)}
    />
  </div>
}
