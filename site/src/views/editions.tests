import test_tabs { BrowserTab, css, open_tab, role }
import ../page_steps { clip_times, enter, listed, open_edition, starter_editions, totals }

with test_tabs

fn open_name(tab: BrowserTab) -> List<Text> { tab.texts(css("[aria-selected=true] .edition-name")) }

test "a first visit has three editions, and opens the first" {
  tab = open_tab("/")
  expect listed(tab) == starter_editions and totals(tab) == "Clips (20), Cuts (38), 5:59"
  open_edition(tab, "Short")
  expect totals(tab) == "Clips (20), Cuts (45), 2:59"
  open_edition(tab, "Social")
  expect totals(tab) == "Clips (8), Cuts (55), 0:55" and clip_times(tab)[0] == "00:12:29–00:12:36"
  expect tab.is_visible("Hat-trick at DEF 13.5, in") and not tab.is_checked("Use Three big hits")
}

test "a length and a switch belong to one edition, in every match, and a reload keeps it open" {
  tab = open_tab("/")
  open_edition(tab, "Short")
  tab.type("Allowed length", "30")
  tab.click("Use Hat-trick")
  expect listed(tab) == ["Highlights 5:59", "Short 0:27", "Social 0:55"]
  tab.click("Next match")
  tab.reload()
  expect open_name(tab) == ["Short"]
  expect tab.value("Allowed length") == "30" and not tab.is_checked("Use Hat-trick")
  open_edition(tab, "Social")
  expect tab.value("Allowed length") == "60" and tab.is_checked("Use Hat-trick")
}

test "Undo goes back to the edition that was changed, before it takes the change back" {
  tab = open_tab("/")
  tab.click("Use Hat-trick")
  open_edition(tab, "Social")
  tab.click("Undo")
  expect tab.value("Allowed length") == "360" and not tab.is_checked("Use Hat-trick")
  tab.click("Undo")
  expect listed(tab) == starter_editions and tab.is_checked("Use Hat-trick")
}

test "a copy has the open edition's clips and pins, and Undo brings it back with them" {
  tab = open_tab("/")
  open_edition(tab, "Social")
  expect tab.is_visible("Wickets at KOM 4.1, in")
  for button in ["Sixes at DEF 2.3, cut", "Previous ball", "Previous ball", "Pin", "Clips (8)"] {
    tab.click(button)
  }

  clips = clip_times(tab)
  expect clips[0] == "00:03:32–00:03:39" and tab.is_visible("Wickets at KOM 4.1, cut")
  tab.click("Add edition")
  expect listed(tab) == starter_editions + ["Social copy 0:55"]
  expect clip_times(tab) == clips and tab.is_visible("Pinned by you at DEF 2.1, in")

  tab.click("Rename edition")
  enter(tab, "Edition name", " short ")
  expect tab.texts(role(:alert)) == ["Another edition is already called “Short”."]
  tab.click("Cancel")
  tab.click("Delete edition")
  expect listed(tab) == starter_editions
  tab.click("Undo")
  expect open_name(tab) == ["Social copy"]
  expect tab.is_visible("Pinned by you at DEF 2.1, in")

  for (name, cuts) in [("Highlights", "(38), 5:59"), ("Short", "(45), 2:59")] {
    open_edition(tab, name)
    expect totals(tab) == "Clips (20), Cuts {cuts}" and tab.count(css(".lane.tone-pin")) == 0
  }
}

test "a name can't be blank or another's in any script, but can be the edition's own in capitals" {
  tab = open_tab("/")
  tab.click("Rename edition")
  enter(tab, "Edition name", " \u{a0}")
  expect tab.texts(role(:alert)) == ["An edition's name can't be blank."]
  enter(tab, "Edition name", " Résumé ")
  tab.click("Rename edition")
  enter(tab, "Edition name", "RÉSUMÉ")
  open_edition(tab, "Short")
  tab.click("Rename edition")
  enter(tab, "Edition name", "résumé")
  expect tab.texts(role(:alert)) == ["Another edition is already called “RÉSUMÉ”."]
  tab.reload()
  expect listed(tab) == ["RÉSUMÉ 5:59", "Short 2:59", "Social 0:55"]
}

test "there are one to six editions, and a phone shows all six" {
  tab = open_tab("/")
  tab.resize(360, 740)
  for _ in 0..3 {
    open_edition(tab, "Short")
    tab.click("Add edition")
  }

  expect listed(tab)[3..] == ["Short copy 2:59", "Short copy 2 2:59", "Short copy 3 2:59"]
  tab.click("Rename edition")
  enter(tab, "Edition name", "long".repeat(30))
  expect tab.is_disabled("Add edition") and not tab.overflows_horizontally(css("html"))
  expect not tab.overflows_horizontally(css(".editions [role=tablist]"))
  open_edition(tab, "Short")
  for _ in 0..5 { tab.click("Delete edition") }
  expect listed(tab) == ["Highlights 5:59"] and tab.is_disabled("Delete edition")
}

test "a new name goes to the edition that it was meant for, whatever another tab does meanwhile" {
  (first, second) = (open_tab("/"), open_tab("/"))
  open_edition(first, "Social")
  first.click("Rename edition")
  open_edition(second, "Highlights")
  second.click("Delete edition")
  enter(first, "Edition name", "Reels")
  expect listed(second) == ["Short 2:59", "Reels 0:55"]

  first.click("Rename edition")
  second.click("Delete edition")
  second.click("Undo")
  expect first.count(css("dialog")) == 0 and listed(first) == ["Short 2:59", "Reels 0:55"]
}

test "deleting an edition opens the next, or else the last, and Undo brings back its old name" {
  tab = open_tab("/")
  open_edition(tab, "Short")
  tab.click("Delete edition")
  expect open_name(tab) == ["Social"]
  tab.click("Undo")
  open_edition(tab, "Social")
  tab.click("Rename edition")
  enter(tab, "Edition name", "  Reels ")
  expect tab.stored(:local, "plan") is some(saved) and saved.contains(`"name":"Reels"`)
  tab.click("Delete edition")
  expect open_name(tab) == ["Short"]
  for _ in 0..2 { tab.click("Undo") }
  expect listed(tab) == starter_editions and open_name(tab) == ["Social"]
}
