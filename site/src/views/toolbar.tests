import test_tabs { css, open_tab }
import ../reading { click_each, first_model, shown_model }

with test_tabs

test "starting over clears the trail and the holds, and can be undone" {
  tab = open_tab("/?trail=43.hold-price.weight")
  click_each(tab, ["Start over", "Gaming laptop"])
  expect tab.texts(css(".caption .eyebrow")) == ["Gaming laptop"]
  expect tab.count(css(".stop")) == 1 and tab.texts(css("#remaining")) == ["299"]
  expect not tab.address().contains("hold")
  tab.click("Undo")
  expect shown_model(tab) == "Marlow Porch 14 Mk 4"
  expect tab.address() == "/?trail=43.hold-price.weight"
}

test "a surprise is another model" {
  tab = open_tab("/")
  click_each(tab, ["Start over", "Surprise me"])
  expect shown_model(tab) != first_model
  expect not tab.is_visible("Undo")
}

test "Copy link copies the whole address" {
  tab = open_tab("/")
  click_each(tab, ["Lighter", "Copy link"])
  link = tab.copied() else panic("nothing was copied")
  expect link.starts_with("http") and link.ends_with("/?trail=43.weight")
  expect tab.is_visible("Copied a link to this trail.")
}
