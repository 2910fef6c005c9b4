// A rule's clauses, each drawn as a sentence with fields in it.
import icons { Icon }
import unicode
import widgets/menus
import ../cricket/squads { Player, Team }
import ../cricket/tally { Tally }
import ../desk
import ../rules/clause {
  Bound, Clause, Finish, Happening, Measure, Milestone, Situation, largest_number, least_amount,
  least_target,
}
import ../rules/event { Event }
import ../rules/recipes { Kind, kind_of }
import ../rules/rule { Joiner, Rule }
import ../rules/sequence { Aftermath, Scope, Sequence }
import ../rules/wording { spread, tally_label }

pub view Clauses(rule: Rule) {
  // The rows are keyed by position, so they all start over when one goes, or a half-typed number
  // would be left in its neighbour.
  var removals = 0

  fn remove(place: Size) {
    desk.change_rule(rule.id, it => if place < it.clauses.size { _ = it.clauses.remove(place) })
    @removals += 1
    Window.focus("add-clause")
  }

  <div class="words">
    <b>"Pick a ball when"</b>
    if rule.clauses.size > 1 {
      <select
        aria-label="How clauses combine"
        value={rule.joiner}
        on.change={desk.change_rule(rule.id, it => it.joiner = value)}
      >
        for choice in Joiner.all { <option value={choice.name}>{choice.label}</option> }
      </select>
    }
  </div>
  for place, clause in rule.clauses key (@removals, place) {
    <div class="clause" role="group" aria-label="Clause {place + 1}">
      <header>
        <b>{kind_of(clause).label}</b>
        <span class="matches">
          "true of {clause.findings(desk.game).count(found => found.holds).with_noun("ball", "balls")}"
        </span>
        <button
          class="icon small ghost"
          aria-label="Remove clause {place + 1}"
          on.click={remove(place)}
        >
          <Icon name={icons.x}/>
        </button>
      </header>
      <div class="words">
        <Fields
          clause={clause}
          on.set={desk.change_rule(rule.id, it => it.set_clause(place, value))}
        />
      </div>
    </div>
  }
  <menus.Menu id="add-clause" class="small">
    view label() { <Icon name={icons.plus}/>"Add clause" }
    for kind in Kind.all {
      <menus.MenuItem
        aria-label={kind.label}
        on.click={desk.change_rule(rule.id, it => it.clauses.push(kind.example()))}
      >
        <span class="kind">{kind.label}<small>{kind.hint}</small></span>
      </menus.MenuItem>
    }
  </menus.Menu>
}

view Fields(clause: Clause, on.set: Clause) {
  match clause {
    :happening(asked) => <HappeningFields asked={asked} on.set={on.set(:happening(value))}/>
    :milestone(goal) => <MilestoneFields goal={goal} on.set={on.set(:milestone(value))}/>
    :sequence(run) => <SequenceFields run={run} on.set={on.set(:sequence(value))}/>
    :aftermath(after) => <AftermathFields after={after} on.set={on.set(:aftermath(value))}/>
    :situation(asked) => <SituationFields asked={asked} on.set={on.set(:situation(value))}/>
    :involves(player) => <PlayerFields player={player} on.set={on.set(:involves(value))}/>
    :finish(finish) => {
      "it's the last ball of"
      <select aria-label="Last ball of" value={finish} on.change={on.set(:finish(value))}>
        for choice in Finish.all { <option value={choice.name}>{choice.label}</option> }
      </select>
    }
  }
}

view HappeningFields(asked: Happening, on.set: Happening) {
  live verb: Text = if asked.is_negated { "not" } else { "is" }

  "the ball"
  <select
    aria-label="Is or isn't"
    value={@verb}
    on.change={on.set(Happening { ..asked, is_negated: value == "not" })}
  >
    <option value="is">"is"</option>
    <option value="not">"isn't"</option>
  </select>
  <EventField chosen={asked.event} on.set={on.set(Happening { ..asked, event: value })}/>
}

view MilestoneFields(goal: Milestone, on.set: Milestone) {
  <select aria-label="Total" value={goal.tally} on.change={on.set(recipes.usual_milestone(value))}>
    for choice in Tally.all {
      <option value={choice.name}>{tally_label(choice)}</option>
    }
  </select>
  <span class="words">
    "reaches or passes"
    <NumberField
      label="Milestone"
      number={goal.target}
      least={least_target}
      on.set={on.set(Milestone { ..goal, target: value })}
    />
  </span>
}

view SequenceFields(run: Sequence, on.set: Sequence) {
  "it makes"
  <select
    aria-label="How many"
    value={run.count}
    on.change={on.set(Sequence { ..run, count: value })}
  >
    for count in 2..=12 { <option value={count}>"{count}"</option> }
  </select>
  <EventField chosen={run.event} is_plural on.set={on.set(Sequence { ..run, event: value })}/>
  <select
    aria-label="How close together"
    value={run.slack}
    on.change={on.set(Sequence { ..run, slack: value })}
  >
    for slack in 0..=12 {
      <option value={slack}>{spread(run.count, slack)}</option>
    }
  </select>
  <ScopeField chosen={run.scope} on.set={on.set(Sequence { ..run, scope: value })}/>
}

view AftermathFields(after: Aftermath, on.set: Aftermath) {
  "it comes"
  <select
    aria-label="How soon"
    value={after.reach}
    on.change={on.set(Aftermath { ..after, reach: value })}
  >
    <option value="1">"straight after"</option>
    for reach in 2..=12 { <option value={reach}>"within {reach} balls of"</option> }
  </select>
  <EventField chosen={after.event} on.set={on.set(Aftermath { ..after, event: value })}/>
  <ScopeField chosen={after.scope} on.set={on.set(Aftermath { ..after, scope: value })}/>
}

view SituationFields(asked: Situation, on.set: Situation) {
  <select
    aria-label="Measure"
    value={asked.measure}
    on.change={on.set(recipes.usual_situation(value))}
  >
    for choice in Measure.all { <option value={choice.name}>{choice.label}</option> }
  </select>
  <select
    aria-label="Comparison"
    value={asked.bound}
    on.change={on.set(Situation { ..asked, bound: value })}
  >
    for choice in Bound.all { <option value={choice.name}>{choice.label}</option> }
  </select>
  <NumberField
    label="Amount"
    number={asked.amount}
    least={least_amount}
    on.set={on.set(Situation { ..asked, amount: value })}
  />
}

view PlayerFields(player: Player, on.set: Player) {
  <select aria-label="Player" value={player} on.change={on.set(value)}>
    for team in Team.all {
      <optgroup label={team.label}>
        for choice in team.players() {
          <option value={choice.name}>{choice.full_name()}</option>
        }
      </optgroup>
    }
  </select>
  "is involved"
}

view EventField(chosen: Event, is_plural: Bool = false, on.set: Event) {
  <select aria-label="Event" value={chosen} on.change={on.set(value)}>
    for choice in Event.all {
      <option value={choice.name}>
        if is_plural { {choice.many} } else { {choice.one} }
      </option>
    }
  </select>
}

view ScopeField(chosen: Scope, on.set: Scope) {
  <select aria-label="By whom" value={chosen} on.change={on.set(value)}>
    for choice in Scope.all { <option value={choice.name}>{choice.label}</option> }
  </select>
}

// This takes its entry as text, since a field that holds a number refuses one without saying why.
view NumberField(label: Str, number: Int, least: Int, on.set: Int) {
  var is_refused = false

  task forget_refusal {
    restart on number

    @is_refused = false
  }

  fn enter(text: Str) {
    if read_number(text) is some(entered) and least <= entered <= largest_number {
      @is_refused = false
      on.set(entered)
    } else {
      @is_refused = true
    }
  }

  <input aria-label={label} inputmode="numeric" value="{number}" on.change={enter(value)}/>
  if @is_refused {
    <small class="refusal danger" role="alert">
      "Enter a whole number from {least} to {largest_number}."
    </small>
  }
}

// The digits may be of any script, as in "५०".
fn read_number(text: Str) -> Int? {
  var digits = ""
  for char in unicode.trim(text).chars {
    if unicode.digit_value(char) is some(digit) {
      digits.add("{digit}")
    } else {
      digits.push_char(char)
    }
  }

  digits.to_int()
}
