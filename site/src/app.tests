import test_tabs { css, open_tab }
import ./reading { first_model, shown_model }

with test_tabs

test "the page opens on a typical model, with its figures" {
  tab = open_tab("/")
  expect shown_model(tab) == first_model
  expect tab.texts(css(".figure b")).join(" | ")
    == "$1,049 | 1.5 kg | 8.5 h | 14.5\u{2033} | 100 pts | 16 GB | 512 GB"
}
