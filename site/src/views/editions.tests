import test_tabs { css, open_tab }
import ./edition_steps { clip_times, first_visit, listed, open_edition, totals }

with test_tabs

test "a first visit has three editions, and opens the first" {
  tab = open_tab("/")
  expect listed(tab) == first_visit and totals(tab) == "Clips (20), Cuts (38), 5:59"
  open_edition(tab, "Short")
  expect totals(tab) == "Clips (20), Cuts (45), 2:59"
  open_edition(tab, "Social")
  expect totals(tab) == "Clips (8), Cuts (55), 0:55" and clip_times(tab)[0] == "00:12:29–00:12:36"
  expect tab.is_visible("Hat-trick at DEF 13.5, in") and not tab.is_checked("Use Three big hits")
}

test "a length and a switch belong to one edition, in every match, and a reload keeps it open" {
  tab = open_tab("/")
  open_edition(tab, "Short")
  tab.type("Allowed length", "30")
  tab.click("Use Hat-trick")
  expect listed(tab) == ["Highlights 5:59", "Short 0:27", "Social 0:55"]
  tab.click("Next match")
  tab.reload()
  expect tab.texts(css("[aria-selected=true] .edition-name")) == ["Short"]
  expect tab.value("Allowed length") == "30" and not tab.is_checked("Use Hat-trick")
  open_edition(tab, "Social")
  expect tab.value("Allowed length") == "60" and tab.is_checked("Use Hat-trick")
}

test "Undo goes back to the edition that was changed, before it takes the change back" {
  tab = open_tab("/")
  tab.click("Use Hat-trick")
  open_edition(tab, "Social")
  tab.click("Undo")
  expect tab.value("Allowed length") == "360" and not tab.is_checked("Use Hat-trick")
  tab.click("Undo")
  expect listed(tab) == first_visit and tab.is_checked("Use Hat-trick")
}
