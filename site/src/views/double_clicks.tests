import test_tabs { BrowserTab, css, open_tab, wait }
import ./edition_steps { listed }

with test_tabs

fn first_visit() -> BrowserTab {
  tab = open_tab("/")
  tab.resize(1440, 900)
  tab
}

test "a double click on a rule only opens it, and a later click sets a slider" {
  tab = first_visit()
  tab.double_click("Edit Three big hits")
  expect (tab.value("Lead-in"), tab.value("Run-on")) == ("7", "6")
  tab.click("All rules")
  tab.double_click("Edit Sixes")
  expect tab.value("Share") == "100"
  expect tab.texts(css(".used b")) == ["5:59"] and tab.is_disabled("Undo")
  wait(1s)
  tab.point_at("Run-on", 2.0, 10.0)
  tab.pointer_down()
  tab.pointer_up()
  expect tab.value("Run-on") == "0"
}

test "a double click on Delete removes one edition, and a later click removes the next" {
  tab = first_visit()
  tab.double_click("Delete edition")
  expect listed(tab) == ["Short 2:59", "Social 0:55"]
  expect tab.texts(css(".editions [aria-selected=true]")) == ["Short 2:59"]
  wait(1s)
  tab.click("Delete edition")
  expect listed(tab) == ["Social 0:55"]
}

test "quick clicks on the match arrows, Undo and Redo count one each" {
  tab = first_visit()
  steps = [("Next match", 34), ("Undo", 32), ("Redo", 34), ("Previous match", 32)]
  for (target, number) in steps {
    tab.double_click(target)
    expect tab.texts(css(".outcome"))[0].starts_with("Match {number}:")
  }
}
