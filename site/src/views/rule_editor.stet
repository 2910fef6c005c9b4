// Edits one rule. There's no Save, since each change goes straight into the reel.
import icons { Icon }
import ../desk
import ../reel/explain { shortening }
import ../reel/terms { share_step, whole_share }
import ../reel/times { duration }
import ../rules/rule { Padding, Preference, Rule, longest_padding }
import ../rules/wording { sentence }
import ./clauses { Clauses }
import ./parts { rule_summary, tone }
import ./slider { Slider }

pub view RuleEditor(rule: Rule, rank: Size, on.close) {
  fn delete() {
    desk.remove_rule(rule.id)
    on.close()
  }

  <div class="editor {tone(:rule(rank))}">
    <header>
      <button class="small" autofocus on.click={on.close()}>
        <Icon name={icons.arrow_left}/>"All rules"
      </button>
      <button class="small ghost danger" on.click={delete()}>
        <Icon name={icons.trash_2}/>"Delete rule"
      </button>
    </header>
    <input
      class="name"
      aria-label="Rule name"
      placeholder="Untitled rule"
      maxlength="40"
      value={rule.name}
      on.input={desk.adjust_rule(rule.id, it => it.name = copy value)}
    />
    <div class="readback" role="status">
      <p class="sentence">{sentence(rule)}</p>
      <p class="hint summary">{rule_summary(rule, rank)}</p>
    </div>
    <Clauses rule={rule}/>
    <Timing rule={rule}/>
    <Priority rule={rule} rank={rank}/>
    <ShareSlider rule={rule}/>
  </div>
}

view Timing(rule: Rule) {
  <h3>"Footage round each ball"</h3>
  <PaddingSlider
    label="Lead-in"
    seconds={rule.lead_in}
    on.set={desk.adjust_rule(rule.id, it => it.lead_in = value)}
  />
  <PaddingSlider
    label="Run-on"
    seconds={rule.run_on}
    on.set={desk.adjust_rule(rule.id, it => it.run_on = value)}
  />
  if shortening(rule, desk.edition.name, desk.edition.padding_limit) is some(note) {
    <p class="hint shortening">{note}</p>
  }
}

view Priority(rule: Rule, rank: Size) {
  others = desk.plan.rules.filter(other => other.id != rule.id)

  <h3>"When time is short"</h3>
  <label>
    "Priority"
    <select value={rank} on.change={desk.set_rank(rule.id, value)}>
      <option value="0">"1, ahead of every other rule"</option>
      for place, other in others key place {
        <option value={place + 1}>"{place + 2}, after {other.title()}"</option>
      }
    </select>
  </label>
  <label>
    "If its picks don't all fit, take"
    <select
      value={rule.preference}
      on.change={desk.change_rule(rule.id, it => it.preference = value)}
    >
      for choice in Preference.all { <option value={choice.name}>{choice.label}</option> }
    </select>
  </label>
}

view ShareSlider(rule: Rule) {
  share = desk.terms.setting(rule.id).share

  <SliderRow
    label="Share"
    number={share}
    unit="%"
    aria-valuetext="{share}%"
    min={share_step}
    max={whole_share}
    step={share_step}
    on.set={desk.set_share(rule.id, value)}
  />
  <p class="hint allowance">
    "In {desk.edition.name}, its allowance is {duration(desk.terms.allowance(rule.id))}."
    if share < whole_share { " Picks past that wait until every rule has had its turn." }
  </p>
}

view PaddingSlider(label: Str, seconds: Padding, on.set: Padding) {
  <SliderRow
    label={label}
    number={seconds}
    unit="s"
    min="0"
    max={longest_padding}
    on.set={on.set(value)}
  />
}

view SliderRow(label: Str, number: Int, unit: Str, on.set: Int, ...input) {
  <div class="slider-row">
    <span aria-hidden="true">{label}</span>
    <Slider aria-label={label} number={number} on.set={on.set(value)} .../>
    <b>"{number}{unit}"</b>
  </div>
}
