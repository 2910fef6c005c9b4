// What the tests of several views do with editions.
import test_tabs { BrowserTab, css }

pub const first_visit: List<Text> = ["Highlights 5:59", "Short 2:59", "Social 0:55"]

pub fn listed(tab: BrowserTab) -> List<Text> { tab.texts(css(".editions [role=tab]")) }

pub fn open_edition(tab: BrowserTab, name: Str) { tab.click(css(".edition-name", text: name)) }

// The open edition's figures, such as "Clips (20), Cuts (38), 5:59".
pub fn totals(tab: BrowserTab) -> Text {
  (tab.texts(css(".results-pane [role=tab]"))[..2] + tab.texts(css(".used b"))).join(", ")
}

pub fn clip_times(tab: BrowserTab) -> List<Text> { tab.texts(css(".clip .times .end")) }
