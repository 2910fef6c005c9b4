import test_tabs { open_tab }
import ./page_steps { tab_with_length, used }

with test_tabs

test "the plan survives a reload, and the starter rules can be had back" {
  tab = tab_with_length(75)
  tab.click("Use Hat-trick")
  tab.reload()
  expect used(tab) == "1:10 of 1:15, 5s spare" and not tab.is_checked("Use Hat-trick")
  tab.click("Go back to the starter rules")
  tab.click("Replace")
  expect used(tab) == "1:11 of 1:15, 4s spare"
}

test "two tabs share the plan, and neither can undo the other's work" {
  (first, second) = (open_tab("/"), open_tab("/"))
  first.click("Use Hat-trick")
  second.type("Allowed length", "75")
  expect used(first) == "1:10 of 1:15, 5s spare" and used(second) == used(first)
  expect first.is_disabled("Undo") and not second.is_disabled("Undo")
}

test "the page goes on working when the browser can't save" {
  tab = open_tab("/")
  tab.set_storage_full(true)
  tab.type("Allowed length", "75")
  expect used(tab) == "1:11 of 1:15, 4s spare"
}
