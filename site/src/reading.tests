// Helpers for the page tests. The models and counts that those expect were worked out apart from
// this code, from a printout of the catalog.
import test_tabs { BrowserTab, css }
import ./limits { Bound }
import ./words

pub const first_model = "Halden Loaf 14 Mk 2"

pub fn shown_model(tab: BrowserTab) -> Text { tab.texts(css("#current")).join("") }

pub fn notices(tab: BrowserTab) -> List<Text> { tab.texts(css("[data-kind] > :first-child")) }

pub fn click_each(tab: BrowserTab, labels: [Str]) {
  for label in labels { tab.click(label) }
}

pub fn running(tab: BrowserTab) -> Text { tab.texts(css("#remaining")).join("") }

pub fn limits_shown(tab: BrowserTab) -> List<Text> { tab.texts(css(".limiter.set > button")) }

pub fn refusal(tab: BrowserTab) -> Text { tab.texts(css(".refusal")).join("") }

pub fn page_shown(tab: BrowserTab) -> Text {
  tab.texts(css("[role=tabpanel] [aria-current]")).join("")
}

// The field stays open if this is refused.
pub fn set_limit(tab: BrowserTab, bound: Bound, text: Str) {
  field = words.field_label(bound)
  if not tab.is_visible(field) { tab.click("Limit {bound.feature.name}") }
  tab.type(field, text)
  tab.press_in(field, "enter")
}
