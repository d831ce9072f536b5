// What the page tests read from the page. The models and counts that they expect were worked out
// apart from this code, from a printout of the catalog.
import test_tabs { BrowserTab, css, role }

pub const first_model = "Halden Loaf 14 Mk 2"

pub fn shown_model(tab: BrowserTab) -> Text { tab.texts(css("#current")).join("") }

pub fn notices(tab: BrowserTab) -> List<Text> { tab.texts(css("[data-kind] > :first-child")) }

// An Undo stays until it's pressed, the page is reloaded or the test lets its time pass.
pub fn undos(tab: BrowserTab) -> Int { tab.count(role(:button, "Undo")) }

pub fn running(tab: BrowserTab) -> Text { tab.texts(css("#remaining")).join("") }

pub fn stop_count(tab: BrowserTab) -> Int { tab.count(css(".stop")) }

// The titles of the features that are held, such as "Price".
pub fn held(tab: BrowserTab) -> List<Text> {
  tab.texts(css(".feature:has(.hold[aria-pressed=true]) .figure small"))
}

pub fn limits_shown(tab: BrowserTab) -> List<Text> { tab.texts(css(".limiter.set > button")) }

pub fn refusal(tab: BrowserTab) -> Text { tab.texts(css(".refusal")).join("") }

pub fn page_shown(tab: BrowserTab) -> Text {
  tab.texts(css("[role=tabpanel] [aria-current]")).join("")
}
