// The steps and questions that several files' page tests share.
import json
import test_tabs { BrowserTab, css, open_tab }
import ./plan { Plan }
import ./rules/rule { Rule }

// A first visit's editions, with this rule in place of the starters.
pub fn plan_of(rule: Rule) -> Plan {
  var plan = Plan.starter()
  for id in plan.rules.map(starter => starter.id) { plan.remove(id) }
  _ = plan.add(rule)
  plan
}

pub fn tab_with_plan(plan: Plan) -> BrowserTab {
  tab = open_tab("/")
  tab.store(:local, "plan", json.encode(plan))
  tab
}

pub fn tab_with_length(seconds: Int) -> BrowserTab {
  tab = open_tab("/")
  tab.type("Allowed length", "{seconds}")
  tab
}

pub fn filled_tab(edition: Str) -> BrowserTab {
  tab = open_tab("/")
  open_edition(tab, edition)
  tab.click("Fill the slot")
  tab
}

pub fn wide_tab() -> BrowserTab {
  tab = open_tab("/")
  tab.resize(1440, 900)
  tab
}

pub fn enter(tab: BrowserTab, field: Str, text: Str) {
  tab.type(field, text)
  tab.press("enter")
}

pub fn open_edition(tab: BrowserTab, name: Str) { tab.click(css(".edition-name", text: name)) }

pub fn choose_ball(tab: BrowserTab, headline: Str) { tab.click(css(".headline", text: headline)) }

// The editions, each with its reel's length.
pub fn listed(tab: BrowserTab) -> List<Text> { tab.texts(css(".editions [role=tab]")) }

pub const starter_editions: List<Text> = ["Highlights 5:59", "Short 2:59", "Social 0:55"]

// How much of the allowed length is used, such as "5:59 of 6:00, 1s spare".
pub fn used(tab: BrowserTab) -> Text {
  [line] = tab.texts(css(".used")) else panic("there should be one such line")
  line
}

// The open edition's figures, such as "Clips (20), Cuts (38), 5:59".
pub fn totals(tab: BrowserTab) -> Text {
  (tab.texts(css(".results-pane [role=tab]"))[..2] + tab.texts(css(".used b"))).join(", ")
}

pub fn clip_times(tab: BrowserTab) -> List<Text> { tab.texts(css(".clip .times .end")) }
