// Makes the same presses on the page and on the plain trail, and reads the page back after each.
import random { Rng }
import test_tabs { open_tab }
import ./catalog
import ./controls { Control, use }
import ./laptop { Feature }
import ./limits { Bound }
import ./plain { PlainTrail }
import ./presses { ModelId }
import ./reading { undos }
import ./whole_page { read_page }

with test_tabs

fn walk(start: ModelId, controls: [Control]) {
  tab = open_tab("/?trail={start}")
  var trail = PlainTrail(catalog.models[start], catalog.models)
  for control in controls {
    (earlier, earlier_undos) = (copy trail, undos(tab))
    use(tab, edit trail, control)
    if control != :reload {
      is_cut = earlier.ahead.any(stop => not trail.stops().has(stop))
      expect undos(tab) == earlier_undos + if is_cut { 1 } else { 0 }
    }

    read_page(tab, trail)
  }
}

test "the page agrees with the plain trail after each kind of control" {
  set_time_limit(120s)

  walk(each(43, 299), [
    :wish(:weight), :card(0), :hold_key(:battery), :row(2), :wish_key(:price), :hold(:screen),
    :dot(280), :stop(1), :forward, :forward_key, :back_key, :reload, :heading(0), :heading(3),
    :back, :hold(:battery), :card(1), :hold(:price), :hold(:speed), :hold(:weight), :card(0),
    :wish(:storage),
  ])
}

test "the page agrees with the plain trail as limits come and go" {
  set_time_limit(120s)

  walk(each(43, 299), [
    :limit(:most_price, 43), :limit(:most_screen, 56), :limit(:least_screen, 43), :hold(:speed),
    :way_out(1), :unlimit(1), :card(0), :back, :limit(:least_memory, 56), :row(1),
    :limit(:least_battery, 56), :way_out(0), :stop(0), :unlimit(0),
  ])
}

test "a dot that lies under another leads to its own model" { walk(24, [:dot(9)]) }

fn random_control(edit rng: Rng) -> Control {
  (feature, n) = (Feature.all[rng.below(Feature.all.size)], rng.below(300))
  controls: List<Control> = [
    :wish(feature),
    :wish_key(feature),
    :hold(feature),
    :hold_key(feature),
    :limit(Bound.all[n % Bound.all.size], n),
    :unlimit(n),
    :way_out(n),
    :card(n),
    :dot(n),
    :row(n),
    :back,
    :back_key,
    :forward,
    :forward_key,
    :stop(n),
    :heading(n),
    :reload,
  ]
  controls[rng.below(controls.size)]
}

// Reading the page is slow, so this takes a few long walks, and not hundreds of short ones.
test "the page agrees with the plain trail after random presses" {
  set_time_limit(120s)
  var rng = random.new(each(0..6))
  start = rng.below(300)
  walk(start, List.filled_by(20, _ => random_control(edit rng)))
}
