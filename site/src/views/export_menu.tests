import csv
import test_tabs { BrowserTab, open_tab }
import ../page_steps { filled_tab, open_edition, plan_of, tab_with_length, tab_with_plan }
import ../rules/recipes
import ../rules/rule { Rule }

with test_tabs

test "the highlights list has each clip's time in the reel" {
  tab = tab_with_length(45)
  tab.click("Export")
  tab.click("Copy the highlights list")
  expect tab.is_visible("The highlights list is copied.")
  expect tab.copied() == """
    Konkan Mariners won by 7 wickets: Highlights (0:39)
    0:00  KOM 18.1 Prabhu hits Sastry for four to third man
    0:16  KOM 19.4 Prabhu hits Lakra for four to fine leg
    """
}

test "the cut list has each clip's place in the recording, and survives an awkward name" {
  tab = tab_with_length(45)
  tab.click("Edit The finish")
  tab.type("Rule name", `=Won, "at last"`)
  tab.click("Export")
  tab.click("Download the cut list (CSV)")
  [file] = tab.downloads() else panic("there should be one download")
  expect file.name == "match-32-highlights-cut-list.csv"
  expect file.text().lines()[1..] == [
    `"1","00:00:00","01:04:55","01:05:11","16",`
      + `"KOM 18.1 Prabhu hits Sastry for four to third man","Fifty up; Fours"`,
    `"2","00:00:16","01:07:10","01:07:33","23",`
      + `"KOM 19.4 Prabhu hits Lakra for four to fine leg","'=Won, ""at last""; Fours"`,
  ]
}

// Excel reads a file as UTF-8 only if it begins with a byte-order mark. Otherwise it takes each
// byte for a letter of the computer's own code page.
fn as_excel_reads(file: [u8]) -> Text {
  if file.strip_prefix("\u{feff}") is some(rest) { return rest.utf8_lossy() }
  file.map(byte => "{Char(byte)}").join("")
}

test "a rule that's named in Hindi can be read in the cut list" {
  tab = tab_with_length(45)
  tab.click("Edit The finish")
  tab.type("Rule name", "आख़िरी गेंद")
  tab.click("Export")
  tab.click("Download the cut list (CSV)")
  expect as_excel_reads(tab.downloads()[0].body).contains("आख़िरी गेंद; Fours")
}

test "whoever opens the cut list in Excel reads the name that the editor gave" (name: Text) {
  set_time_limit(3m)
  rule = Rule { name, clauses: [:finish(:game)] }
  tab = tab_with_plan(plan_of(rule))
  tab.click("Export")
  tab.click("Download the cut list (CSV)")
  [heading, clip] =
    csv.rows(as_excel_reads(tab.downloads()[0].body), ',') else panic("there should be one clip")
  expect heading[0] == "clip" and csv.unescape_formula(clip[6]) == rule.title()
}

test "both exports give the open edition, and say which it is" {
  tab = open_tab("/")
  open_edition(tab, "Social")
  for button in ["Export", "Copy the highlights list", "Export", "Download the cut list (CSV)"] {
    tab.click(button)
  }

  list = tab.copied() else panic("the list should be copied")
  expect list.lines()[0] == "Konkan Mariners won by 7 wickets: Social (0:55)"
  [file] = tab.downloads() else panic("there should be one download")
  expect file.name == "match-32-social-cut-list.csv"
  expect list.lines().size == 9 and file.text().lines().size == 9
}

expect for_file_name(`TV: "9/16" छोटा`) == "tv-9-16-छोटा"

const every_edition = "Download every edition's cut list (CSV)"

test "one download has every edition's cut list, in the editions' order" {
  tab = open_tab("/")
  open_edition(tab, "Short")
  tab.click("Export")
  tab.click(every_edition)
  [file] = tab.downloads() else panic("there should be one download")
  rows = csv.rows(as_excel_reads(file.body), ',')
  expect file.name == "match-32-all-editions.csv" and rows.size == 49
  expect rows[0].join(",") == "edition,clip,reel_in,source_in,source_out,seconds,story,picked_by"
  for (name, first, clips, seconds) in [
    ("Highlights", 1, 20, 359), ("Short", 21, 20, 179), ("Social", 41, 8, 55),
  ] {
    own = rows[first..first + clips]
    for at, row in own { expect row[0] == name and row[1] == "{at + 1}" }
    expect own[0][2] == "00:00:00"
    expect own.sum(row => row[5].to_int() else panic("not a number")) == seconds
  }
}

test "all three exports have the longer clips of an edition that fills its slot" {
  tab = filled_tab("Social")
  for item in ["Copy the highlights list", "Download the cut list (CSV)", every_edition] {
    tab.click("Export")
    tab.click(item)
  }

  lines = (tab.copied() else panic("the list should be copied")).lines()
  expect lines[0].ends_with("Social (1:00)")
  expect lines[1..].map(line => line[..4]).join(" ") == "0:00 0:07 0:14 0:21 0:29 0:37 0:44 0:52"
  [own, joint] = tab.downloads().map(file => csv.rows(as_excel_reads(file.body), ',')) else {
    panic("there should be two downloads")
  }

  expect own.map(row => row[4]).join(" ") == "seconds 7 7 7 8 8 7 8 8"
  expect own[8][..4] == ["8", "00:00:52", "01:07:17", "01:07:25"]
  for (name, seconds) in [("Highlights", 359), ("Short", 179), ("Social", 60)] {
    rows = joint.filter(row => row[0] == name)
    expect rows.sum(row => row[5].to_int() else panic("not a number")) == seconds
  }
}

// With 10 seconds of padding, the hat-trick is too long for 0:30.
test "that download is there while any edition has a clip, even if the open one has none" {
  hat_trick =
    recipes.starters.first_where(rule => rule.name == "Hat-trick") else panic("no such rule")
  var plan = plan_of(hat_trick)
  plan.set_limit(30)
  tab = tab_with_plan(plan)
  tab.click("Export")
  expect tab.is_disabled("Copy the highlights list")
    and tab.is_disabled("Download the cut list (CSV)")
  tab.click(every_edition)
  expect tab.downloads()[0].text().lines().size == 7
  tab.click("Next match")
  expect tab.is_disabled("Export")
}

test "a tie ends the match, and heads its highlights list" {
  set_time_limit(2m)
  tab = open_tab("/")
  for _ in 15..32 { tab.click("Previous match") }
  expect tab.is_visible("Match 15: Match tied")
  tab.click("Export")
  tab.click("Copy the highlights list")
  lines = (tab.copied() else panic("the list should be copied")).lines()
  expect lines[0] == "Match tied: Highlights (6:00)" and lines.size == 24
}
