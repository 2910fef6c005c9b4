import csv
import json
import test_tabs { BrowserTab, open_tab }
import ../plan { Plan }
import ../rules/rule { Rule }

with test_tabs

fn short_reel() -> BrowserTab {
  tab = open_tab("/")
  tab.type("Allowed length", "45")
  tab
}

test "the highlights list has each clip's time in the reel" {
  tab = short_reel()
  tab.click("Export")
  tab.click("Copy the highlights list")
  expect tab.is_visible("The highlights list is copied.")
  expect tab.copied() == """
    Konkan Mariners won by 7 wickets: highlights (0:39)
    0:00  KOM 18.1 Prabhu hits Sastry for four to third man
    0:16  KOM 19.4 Prabhu hits Lakra for four to fine leg
    """
}

test "the cut list has each clip's place in the recording, and survives an awkward name" {
  tab = short_reel()
  tab.click("Edit The finish")
  tab.type("Rule name", `=Won, "at last"`)
  tab.click("Export")
  tab.click("Download the cut list (CSV)")
  [file] = tab.downloads() else panic("there should be one download")
  expect file.name == "match-32-cut-list.csv"
  expect file.text().lines()[1..] == [
    `"1","00:00:00","01:04:55","01:05:11","16",`
      + `"KOM 18.1 Prabhu hits Sastry for four to third man","Fifty up; Fours"`,
    `"2","00:00:16","01:07:10","01:07:33","23",`
      + `"KOM 19.4 Prabhu hits Lakra for four to fine leg","'=Won, ""at last""; Fours"`,
  ]
}

// Excel reads a file as UTF-8 only if it begins with a byte-order mark. Otherwise it takes each
// byte for a letter of the computer's own code page.
fn as_excel_reads(file: [u8]) -> Text {
  if file.strip_prefix("\u{feff}") is some(rest) { return rest.utf8_lossy() }
  file.map(byte => "{Char(byte)}").join("")
}

test "a rule that's named in Hindi can be read in the cut list" {
  tab = short_reel()
  tab.click("Edit The finish")
  tab.type("Rule name", "आख़िरी गेंद")
  tab.click("Export")
  tab.click("Download the cut list (CSV)")
  expect as_excel_reads(tab.downloads()[0].body).contains("आख़िरी गेंद; Fours")
}

test "whoever opens the cut list in Excel reads the name that the editor gave" (name: Text) {
  set_time_limit(3m)
  rule = Rule { name, clauses: [:finish(:game)] }
  var plan = Plan.starter()
  plan.rules = [rule]
  tab = open_tab("/")
  tab.store(:local, "plan", json.encode(plan))
  tab.click("Export")
  tab.click("Download the cut list (CSV)")
  [heading, clip] =
    csv.rows(as_excel_reads(tab.downloads()[0].body), ',') else panic("there should be one clip")
  expect heading[0] == "clip" and csv.unescape_formula(clip[6]) == rule.title()
}
