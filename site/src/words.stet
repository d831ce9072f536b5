// How features, figures and requests are put into words.
import ./dead_ends { Blame, DeadEnd }
import ./laptop { Feature, Kind, Laptop }
import ./limits { Bound, Limit, Limits }
import ./lost { Lost }
import ./requests { Request, Tradeoff }
import ./tradeoffs { Card }
import ./typing

pub table title(feature: Feature) -> Str {
  :price   => "Price"
  :weight  => "Weight"
  :battery => "Battery"
  :screen  => "Screen"
  :speed   => "Speed"
  :memory  => "Memory"
  :storage => "Storage"
}

pub table wish(feature: Feature) -> Str {
  :price   => "Cheaper"
  :weight  => "Lighter"
  :battery => "Longer battery life"
  :screen  => "Bigger screen"
  :speed   => "Faster"
  :memory  => "More memory"
  :storage => "More storage"
}

// A tradeoff's bad side.
pub table loss(feature: Feature) -> Str {
  :price   => "pricier"
  :weight  => "heavier"
  :battery => "with shorter battery life"
  :screen  => "with a smaller screen"
  :speed   => "slower"
  :memory  => "with less memory"
  :storage => "with less storage"
}

pub table kind_title(kind: Kind) -> Str {
  :budget     => "Budget laptop"
  :everyday   => "Everyday laptop"
  :ultralight => "Ultralight"
  :business   => "Business laptop"
  :creator    => "Studio laptop"
  :gaming     => "Gaming laptop"
}

// What a speed is good for, and the points at which that starts.
pub table Use | title: Str          | least: Int {
  browsing    | "Browsing"          | 0
  office      | "Office work"       | 70
  editing     | "Editing and games" | 150
}

pub fn Use.span(self) -> Text {
  match self {
    :browsing => "Below {Use.office.least} pts"
    :office => "{@least} to {Use.editing.least - 1} pts"
    :editing => "{@least} pts and up"
  }
}

pub fn use_for(points: Int) -> Use {
  Use.all.last_where(use => use.least <= points) else panic("a speed isn't negative")
}

// An amount with its unit, such as "1.45 kg".
pub fn measure(feature: Feature, amount: Int) -> Text {
  match feature {
    :price => "${amount.with_commas()}"
    :weight => if amount < 1000 { "{amount} g" } else { "{F64(amount) / 1000.0} kg" }
    :battery => if amount < 60 { "{amount} min" } else { "{F64(amount) / 60.0} h" }
    :screen => "{F64(amount) / 10.0}\u{2033}"
    :speed => "{amount} pts"
    :memory => "{amount} GB"
    :storage => if amount < 1024 { "{amount} GB" } else { "{F64(amount) / 1024.0} TB" }
  }
}

pub fn figure(model: Laptop, feature: Feature) -> Text { measure(feature, model.amount(feature)) }

// A limit's figure stays in the unit that it's typed in, since 1100 GB is no round number of TB.
fn limit_figure(limit: Limit) -> Text {
  feature = limit.bound.feature
  match feature {
    :weight => "{typing.write(feature, limit.figure)} kg"
    :battery => "{typing.write(feature, limit.figure)} h"
    :storage => "{limit.figure} GB"
    else => measure(feature, limit.figure)
  }
}

fn side(bound: Bound) -> Text {
  if bound.is_upper { "At most" } else { "At least" }
}

fn limit_label(limit: Limit) -> Text { "{side(limit.bound)} {limit_figure(limit)}" }

// What's shown beside a feature, such as "At most $1,200". It's none if there's no limit.
pub fn limits_on(feature: Feature, set: Limits) -> Text? {
  match limits.bounds_on(feature).filter_map(bound => set.get(bound)) {
    [limit] => limit_label(limit)
    [least, most] => "{limit_figure(least)} to {limit_figure(most)}"
    else => none
  }
}

pub fn field_label(bound: Bound) -> Text {
  "{title(bound.feature)} {side(bound).lower_ascii()}, in {typed_unit(bound.feature)}"
}

table typed_unit(feature: Feature) -> Str {
  :price              => "dollars"
  :weight             => "kilograms"
  :battery            => "hours"
  :screen             => "inches"
  :speed              => "points"
  :memory or :storage => "GB"
}

pub fn how_to_type(feature: Feature) -> Text {
  by_count = ["no decimals", "one decimal at most", "two decimals at most"]
  decimals = by_count[typing.precision(feature).decimals]
  "Type a number above 0 and below {typing.too_large.with_commas()}, with {decimals}."
}

pub fn too_tight(tightest: Limit) -> Text {
  "Nothing in the running meets that. The tightest you can set is {limit_figure(tightest)}."
}

pub fn too_loose(limit: Limit) -> Text {
  "Every laptop meets “{limit_label(limit)}”, so it rules nothing out."
}

// What going from one model to another does to a feature, such as "100 g lighter".
pub fn change(from: Laptop, to: Laptop, feature: Feature) -> Text {
  rise = to.amount(feature) - from.amount(feature)
  if rise == 0 { return "the same" }
  "{measure(feature, rise.abs())} {comparative(feature, rise > 0)}"
}

table comparative(feature: Feature, is_more: Bool) -> Str {
  :price   | true  => "more"
  :price   | false => "less"
  :weight  | true  => "heavier"
  :weight  | false => "lighter"
  :battery | true  => "more battery"
  :battery | false => "less battery"
  :screen  | true  => "bigger"
  :screen  | false => "smaller"
  :speed   | true  => "faster"
  :speed   | false => "slower"
  :memory  | true  => "more memory"
  :memory  | false => "less memory"
  :storage | true  => "more storage"
  :storage | false => "less storage"
}

// A tradeoff's good side, such as "Faster and more memory".
pub fn gains(tradeoff: Tradeoff) -> Text {
  var text = ""
  for i, gain in tradeoff.gains {
    text += if i == 0 { "{wish(gain)}" } else { " and {wish(gain).lower_ascii()}" }
  }

  text
}

// How common a tradeoff is, such as "152 of the 166 that are faster are also pricier".
pub fn share(card: Card) -> Text {
  (gained, worse) = (card.tradeoff.gains, loss(card.tradeoff.loss))
  var text = "{card.payers} of the {card.gainers} that"
  for i, gain in gained {
    if i > 0 { text += " and" }
    if i == 0 or verb_for(gain) != verb_for(gained[i - 1]) { text += " {verb_for(gain)}" }
    if gain == :screen { text += " a" }
    text += " {wish(gain).lower_ascii()}"
  }

  match worse.strip_prefix("with ") {
    some(noun) => "{text} also have {noun}"
    none => "{text} are also {worse}"
  }
}

table verb_for(feature: Feature) -> Str {
  :price or :weight or :speed                => "are"
  :battery or :screen or :memory or :storage => "have"
}

pub fn asked(request: Request) -> Text {
  match request {
    :better(feature) => wish(feature)
    :trade(tradeoff) => "{gains(tradeoff)}, but {loss(tradeoff.loss)}"
    :model(_) => "Picked"
    :within(limit) => {
      // The words wouldn't fit on a stop.
      sign = if limit.bound.is_upper { "≤" } else { "≥" }
      "{title(limit.bound.feature)} {sign} {limit_figure(limit)}"
    }
  }
}

// A stop's number, and how it was reached.
pub fn arrival(position: Int, request: Request) -> Text {
  if position == 0 { "1. Start" } else { "{position + 1}. {asked(request)}" }
}

// A step's notices have the stop's number, since one may still be showing after the next step.
pub fn holds_lost(position: Int, lost: Lost) -> Text { at_stop(position, holds_clause(lost)) }

pub fn limits_lost(position: Int, lost: Lost) -> Text { at_stop(position, limits_clause(lost)) }

fn at_stop(position: Int, clause: Str) -> Text { "Stop {position + 1}: {clause} at this stop." }

// Undo's own notice.
pub fn undone(lost: Lost) -> Text {
  var text = "Your other trail is back."
  if not lost.holds.is_empty() { text += " {sentence(holds_clause(lost))}" }
  if not lost.limits.is_empty() { text += " {sentence(limits_clause(lost))}" }
  text
}

fn sentence(clause: Str) -> Text { "{clause[..1].upper_ascii()}{clause[1..]}." }

fn holds_clause(lost: Lost) -> Text {
  names = in_a_list(lost.holds.map(feature => "{feature.name}"))
  verb = if lost.holds.size == 1 { "isn't" } else { "aren't" }
  "{names} {verb} held"
}

fn limits_clause(lost: Lost) -> Text {
  changes = lost.limits.map(bound => match lost.limits_now.get(bound) {
    some(limit) => "{limit_name(bound)} is loosened to {limit_figure(limit)}"
    none => "{limit_name(bound)} is off"
  })

  in_a_list(changes)
}

fn limit_name(bound: Bound) -> Text {
  if bound.feature == :screen { return "the screen's “{side(bound).lower_ascii()}” limit" }
  "the {bound.feature.name} limit"
}

fn in_a_list(items: [Text]) -> Text {
  var text = ""
  for i, item in items {
    if i > 0 {
      text += if i == items.size - 1 { " and " } else { ", " }
    }

    text += item
  }

  text
}

pub const damaged_link = "That link's trail couldn't be followed, so here's a fresh start."

pub const stops_ahead_cleared = "The stops ahead were cleared."

pub fn cleared(kept: Limits) -> Text {
  "Your trail was cleared.{if kept.is_empty() { "" } else { " Your limits are kept." }}"
}

pub fn no_start_of_kind(kind: Kind) -> Text { no_start(kind_title(kind)) }

pub fn no_surprise() -> Text { no_start("other model") }

// Why starting over with something, such as a gaming laptop, did nothing.
fn no_start(wanted: Str) -> Text {
  "No {wanted.lower_ascii()} meets your limits, so nothing has changed."
    + " Loosen a limit, or choose Clear everything."
}

pub fn why_none(dead_end: DeadEnd) -> Text {
  match dead_end {
    :unbeaten => "Nothing in the catalog beats it."
    :held_back(count, blame) => "{blamed(blame)} {count.with_noun("model", "models")}."
    :already_seen => "Only an earlier stop on your trail beats it."
  }
}

table blamed(blame: Blame) -> Str {
  :holds  => "What you're holding rules out"
  :limits => "Your limits rule out"
  :both   => "Your holds and limits rule out"
}

// A way out names its feature where the unit doesn't.
pub fn way_out(way: Limit) -> Text {
  match way.bound.feature {
    :price | :weight => "Allow {limit_figure(way)}"
    :screen => "Allow {limit_figure(way)} screens"
    else => "Allow {limit_figure(way)} of {way.bound.feature.name}"
  }
}
