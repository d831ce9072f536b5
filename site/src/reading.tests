// Helpers for the page tests. The models and counts that those expect were worked out apart from
// this code, from a printout of the catalog.
import test_tabs { BrowserTab, css }

pub const first_model = "Halden Loaf 14 Mk 2"

pub fn shown_model(tab: BrowserTab) -> Text { tab.texts(css("#current")).join("") }

pub fn notices(tab: BrowserTab) -> List<Text> { tab.texts(css("[data-kind] > :first-child")) }

pub fn click_each(tab: BrowserTab, labels: [Str]) {
  for label in labels { tab.click(label) }
}
