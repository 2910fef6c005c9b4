import test_tabs { BrowserTab, css, open_tab }
import ./page_steps { open_edition, used }

with test_tabs

const unread_notice = "Your saved plan couldn't be read, so this page is showing the starter rules."

fn download_unread(tab: BrowserTab) -> List<u8> {
  tab.click("Download the unread plan")
  tab.downloads().last()?.body else panic("there should be a download")
}

test "a saved plan that's been damaged gives way to the starter" {
  tab = open_tab("/")
  rule = `{"id": 1, "name": "Twin", "clauses": []}`
  tab.store(:local, "plan", each("not json", `{"limit": 99999}`, "\{\"rules\": [{rule}, {rule}]}"))
  tab.reload()
  expect used(tab) == "5:59 of 6:00, 1s spare" and tab.is_visible(unread_notice)
}

test "a plan that can't be read is announced and can be downloaded, until that's dismissed" {
  text = `{"seed": 4, "rules": [oops`
  tab = open_tab("/")
  expect not tab.is_visible(unread_notice) and tab.stored_keys(:local).is_empty()
  tab.store(:local, "plan", text, is_heard: false)
  tab.reload()
  expect tab.count(css(".title")) == 7 and tab.is_visible(unread_notice)
  expect download_unread(tab) == text.bytes

  tab.type("Allowed length", "75")
  tab.reload()
  expect tab.is_visible(unread_notice) and download_unread(tab) == text.bytes

  tab.click("Dismiss")
  tab.reload()
  expect not tab.is_visible(unread_notice) and used(tab) == "1:11 of 1:15, 4s spare"
}

test "the notice doesn't call the editor's own rules the starters, and goes from every tab" {
  (first, second) = (open_tab("/"), open_tab("/"))
  first.store(:local, "plan", "oops")
  first.click("Use Fours")
  expect second.texts(css(".alert p"))
    == ["A saved plan couldn't be read, so the rules here took its place."]
  second.click("Dismiss")
  expect first.count(css(".alert")) == 0 and not first.is_checked("Use Fours")
}

test "a text that was dismissed is announced again if it takes the place of later work" {
  tab = open_tab("/")
  tab.store(:local, "plan", "oops")
  tab.click("Dismiss")
  tab.type("Allowed length", "75")
  tab.store(:local, "plan", "oops", is_heard: false)
  tab.reload()
  expect tab.is_visible(unread_notice)
}

test "a second unread plan doesn't take the place of the first" {
  tab = open_tab("/")
  tab.store(:local, "plan", "first")
  tab.store(:local, "plan", "second")
  tab.type("Allowed length", "75")
  tab.reload()
  expect tab.count(css(".alert")) == 2
  tab.click(css(".alert + .alert button", text: "Dismiss"))
  expect download_unread(tab) == "first".bytes
}

test "an unread plan is still offered when the browser can't save" {
  tab = open_tab("/")
  tab.store(:local, "plan", "oops", is_heard: false)
  tab.set_storage_full(true)
  tab.reload()
  tab.type("Allowed length", "75")
  expect download_unread(tab) == "oops".bytes
  tab.set_storage_full(false)
  tab.type("Allowed length", "90")
  tab.reload()
  expect download_unread(tab) == "oops".bytes
}

test "whatever was saved, the download is exactly that text" (tail: Text) {
  set_time_limit(2m)
  text = `{"rules": 7` + tail
  tab = open_tab("/")
  tab.store(:local, "plan", text)
  expect download_unread(tab) == text.bytes
}

type Step = reload | set_length | next_match | undo | work_in_another_tab

test "whatever is done next, only dismissing takes the unread text away" {
  set_time_limit(2m)
  (is_found_while_open, steps) = (each(false, true), [each(Step.all), each(Step.all)])
  text = "\u{feff}आख़िरी गेंद\r\n"
  tab = open_tab("/")
  tab.store(:local, "plan", text, is_heard: is_found_while_open)
  if not is_found_while_open { tab.reload() }
  for step in steps {
    match step {
      :reload => tab.reload()
      :set_length => tab.type("Allowed length", "75")
      :next_match => tab.click("Next match")
      :undo => if tab.is_enabled("Undo") { tab.click("Undo") }
      :work_in_another_tab => open_tab("/").click("Previous match")
    }
  }

  expect tab.is_visible(unread_notice) and download_unread(tab) == text.bytes
  tab.click("Dismiss")
  expect not tab.is_visible(unread_notice)
  tab.reload()
  expect not tab.is_visible(unread_notice)
}

test "the notice says that the starters are showing, though Short gives two of them a share" {
  tab = open_tab("/")
  tab.store(:local, "plan", "oops", is_heard: false)
  tab.reload()
  open_edition(tab, "Short")
  expect tab.is_visible(unread_notice) and tab.is_visible("Go back to the starter rules")
  tab.click("Use Fours")
  expect tab.texts(css(".alert p"))
    == ["A saved plan couldn't be read, so the rules here took its place."]
  open_edition(tab, "Highlights")
  expect tab.is_visible(unread_notice) and not tab.is_visible("Go back to the starter rules")
}
