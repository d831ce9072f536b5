// What the page tests click, press and type.
import test_tabs { BrowserTab, css, wait }
import ./laptop { Feature }
import ./limits { Bound }
import ./words

pub fn click_each(tab: BrowserTab, labels: [Str]) {
  for label in labels { tab.click(label) }
}

// The field stays open if this is refused.
pub fn set_limit(tab: BrowserTab, bound: Bound, text: Str) {
  field = words.field_label(bound)
  if not tab.is_visible(field) { tab.click("Limit {bound.feature.name}") }
  tab.type(field, text)
  tab.press_in(field, "enter")
}

// One of the ways out beside a feature's request.
pub fn way_button(feature: Feature, label: Str) -> Text {
  css("#feature-{feature.name} .way", text: label)
}

pub fn take_way(tab: BrowserTab, feature: Feature, label: Str) {
  tab.click(way_button(feature, label))
}

// F8 goes to the newest notice, which takes a moment to leave once it's pressed.
pub fn press_newest_undo(tab: BrowserTab) {
  for key in ["f8", "enter"] { tab.press(key) }
  wait(500ms)
}
