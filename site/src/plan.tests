import ./cricket/invent { invent }

test "a ball has one mark at most, and only in its own match" {
  var plan = Plan {}
  plan.toggle_pin(5)
  plan.toggle_left_out(6)
  plan.toggle_left_out(5)
  plan.toggle_pin(6)
  expect plan.marks(0) == Map.of([5, 6], ball => (ball, Mark.left_out))
  plan.seed += 1
  expect plan.marks(0).is_empty()
  plan.toggle_left_out(5)
  plan.toggle_left_out(5)
  plan.seed -= 1
  expect plan.marks(0).size == 2
}

type Few = Int where 0 <= it <= 6
type Twentieths = Int where 1 <= it <= 20

type Step =
  | open(Few)
  | add
  | delete
  | rename(Text)
  | set_limit(Limit)
  | set_fills_slot(Bool)
  | set_padding_limit(Padding)
  | set_setting(Few, Bool, Twentieths)
  | pin(Few)
  | leave_out(Few)

type Steps = List<Step> where it.size <= 12

// The marks go on the balls round the hat-trick.
fn take_step(edit plan: Plan, step: Step) {
  match step {
    :open(place) => plan.open_edition(place % plan.editions.size)
    :add => if plan.editions.size < most_editions { plan.add_edition() }
    :delete => if plan.editions.size > 1 { plan.delete_edition() }
    :rename(name) => _ = plan.rename_edition(plan.open, name)
    :set_limit(limit) => plan.set_limit(limit)
    :set_fills_slot(is_on) => plan.set_fills_slot(is_on)
    :set_padding_limit(seconds) => plan.set_padding_limit(seconds)
    :set_setting(id, is_on, share) => plan.set_setting(id + 1, Setting { is_on, share: 5 * share })
    :pin(ball) => plan.toggle_pin(82 + ball)
    :leave_out(ball) => plan.toggle_left_out(82 + ball)
  }
}

test "any step leaves a plan that reads back, and only leaving out reaches another reel" (
  steps: Steps,
) {
  var plan = Plan.starter()
  game = Game(invent(plan.seed))
  for step in steps {
    before = copy plan
    take_step(edit plan, step)
    expect json.try_decode<Plan>(json.encode(plan)) == plan
    for was_at, edition in before.editions {
      if was_at == before.open or step is :leave_out(_) { continue }
      place = plan.editions.find(edition) else panic("another edition has changed")
      (now, was) = (plan.highlights(place, game), before.highlights(was_at, game))
      expect now.decisions == was.decisions and now.spans == was.spans
    }
  }
}

test "saved editions that break a rule can't be read" {
  saved = `{"stet_version":2,"open":1,"left_out":[{"seed":1,"ball":5}],"editions":[{"name":"A"},`
    + `{"name":"B","limit":30,"padding_limit":10,"settings":[[1,{"share":15}]],`
    + `"pins":[{"seed":2,"ball":5}]}]}`
  (good, bad) = each(
    (`"open":1`, `"open":2`),
    (`"B"`, `" a"`),
    (`"B"`, `" "`),
    (":30", ":29"),
    (":10", ":11"),
    (":15", ":16"),
    (":15", ":0"),
    (`"seed":2`, `"seed":1`),
    (`"A"}`, `"A"},{"name":"C"},{"name":"D"},{"name":"E"},{"name":"F"},{"name":"G"}`),
  )
  expect json.try_decode<Plan>(saved) is not none
  expect json.try_decode<Plan>(saved.replace(good, bad)) is none
}
