import ./samples { middling }

test "an equal figure meets a limit, and one that's just past it doesn't" (bound: Bound) {
  figure = Int(middling.amount(bound.feature))
  is_upper = bound is :most_price | :most_weight | :most_screen
  expect Limits().changed(bound, figure).are_met(middling)
  expect Limits().changed(bound, figure + 1).are_met(middling) == is_upper
  expect Limits().changed(bound, figure - 1).are_met(middling) != is_upper
}

test "the screen's two limits are set and removed apart" {
  both = Limits().changed(:least_screen, 150).changed(:most_screen, 160)
  expect not both.are_met(middling) and not both.is_empty()
  expect both.changed(:least_screen, none).are_met(middling)
  expect both.changed(:least_screen, none).changed(:most_screen, none).is_empty()
}
