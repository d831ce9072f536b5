// Writes a trail as a short text for the page's address, such as "43.hold-price.weight". That's the
// first model's id, and then a word for each move. Reading it makes the moves again, so a link
// that someone has altered can't break a rule.
import ./laptop { Feature, Laptop }
import ./limits { Bound }
import ./requests { Tradeoff }
import ./trail { Move, Trail }
import ./typing

pub fn write(trail: Trail) -> Text {
  var text = "{trail.stops[0].model.id}"
  for move in moves_along(trail) { text += ".{write_move(move)}" }
  text
}

// Returns none if a word makes no sense, or its move can't be made.
pub fn read(text: Str, catalog: [Laptop]) -> Trail? {
  words = text.split('.').list()
  first_id = try (try words.first()).to_int()
  var trail = Trail(try catalog.first_where(model => model.id == first_id))
  for word in words[1..] {
    if not trail.make(try read_move(word), catalog) { return none }
  }

  trail
}

// The fewest moves that lead from the first model to this trail.
fn moves_along(trail: Trail) -> List<Move> {
  var moves = List<Move>(), reached = Trail(trail.stops[0].model).here()
  for position, stop in trail.stops {
    if position > 0 {
      moves.push(:ask(stop.request))
      reached = reached.next(stop.model, stop.request)
    }

    for feature in Feature.all {
      if reached.held.has(feature) != stop.held.has(feature) { moves.push(:toggle_hold(feature)) }
    }

    // A stop's model meets its limits, so none of these leaves it.
    for bound in Bound.all {
      figure = stop.limits.figure(bound)
      if reached.limits.figure(bound) != figure { moves.push(:set_limit(bound, figure)) }
    }

    reached = stop
  }

  if trail.position < trail.stops.size - 1 { moves.push(:step_to(trail.position)) }
  moves
}

fn write_move(move: Move) -> Text {
  match move {
    :ask(:better(feature)) => feature.name
    :ask(:trade(tradeoff)) =>
      "{tradeoff.gains.map(gain => "{gain.name}").join("-")}-for-{tradeoff.loss.name}"
    :ask(:model(id)) => "{id}"
    :ask(:within(limit)) => write_limit(limit.bound, limit.figure)
    :toggle_hold(feature) => "hold-{feature.name}"
    :set_limit(bound, figure) => write_limit(bound, figure)
    :take_way_out(_) => panic("a way out is written as the changes that it made")
    :step_to(position) => "at-{position}"
  }
}

fn prefix_for(bound: Bound) -> Text {
  "{bound.feature.name}-{if bound.is_upper { "max" } else { "min" }}-"
}

// Dots part the moves, so 1.2 kg is "weight-max-1_2".
fn write_limit(bound: Bound, figure: Int?) -> Text {
  typed = figure.map(it => typing.write(bound.feature, it)) else "none"
  prefix_for(bound) + typed.replace(".", "_")
}

fn read_limit(bound: Bound, text: Str) -> Move? {
  if text == "none" { return :set_limit(bound, none) }
  :set_limit(bound, try typing.read(bound.feature, text.replace("_", ".")))
}

fn read_move(word: Str) -> Move? {
  if word.strip_prefix("hold-") is some(name) { return :toggle_hold(try Feature.from_name(name)) }
  if word.strip_prefix("at-") is some(position) { return :step_to(try position.to_int()) }
  if word.to_int() is some(id) { return :ask(:model(id)) }
  if Feature.from_name(word) is some(feature) { return :ask(:better(feature)) }
  for bound in Bound.all {
    if word.strip_prefix(prefix_for(bound)) is some(text) { return read_limit(bound, text) }
  }

  :ask(:trade(try read_tradeoff(word)))
}

fn read_tradeoff(word: Str) -> Tradeoff? {
  claim if result?.gains is some(read_gains) {
    read_gains.size == 1 or (read_gains.size == 2 and read_gains[0] != read_gains[1])
  }

  (names, some(loss)) = word.cut_text("-for-") else return none
  (first, second) = names.cut('-')
  var gains: List<Feature> = [try Feature.from_name(first)]
  if second is some(name) {
    gain = try Feature.from_name(name)
    if gains.has(gain) { return none }
    gains.push(gain)
  }

  Tradeoff { gains, loss: try Feature.from_name(loss) }
}
