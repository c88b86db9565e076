// What to buy for a fence, and what it costs.
import fields { Fields }
import math
import ./boards
import ./fence { Fence, Post, Span }
import ./geometry { nearest_int }
import ./plan { Plan }
import ./prices { Money, Prices, Ware }
import ./sills
import ./units { Units, foot }

// `cost` is for the whole row, and is none if its ware has no price.
pub data Item { ware: Ware, count: Int, name: Text, note: Text, cost: Money? }

pub Item is Fields

const metric_stock: List<Int> = [1500, 1800, 2100, 2400, 2700, 3000, 3600]
const imperial_stock: List<Int> = [6, 8, 10, 12, 14, 16].map(feet => feet * foot)

fn stock(system: Units) -> [Int] {
  if system == :metric { metric_stock } else { imperial_stock }
}

// Returns the shortest usual post that's long enough, or else the very length, to order specially.
pub fn length_to_buy(system: Units, needed: Int) -> Int {
  claim result >= needed
  claim every length in stock(system) {
    length < needed or (stock(system).has(result) and result <= length)
  }

  claim stock(system).has(result) or result == needed

  stock(system).first_where(length => length >= needed) else needed
}

// Concrete fills a round hole to the ground, around a square post.
pub fn milliliters_for(draft: Plan, post: Post) -> Int {
  (radius, side) = (F64(draft.settings.hole_width) / 2.0, F64(draft.settings.post_width))
  centimeters_a_tick = if draft.units == :metric { 0.1 } else { 2.54 / F64(units.inch) }
  area = math.pi * radius * radius - side * side
  nearest_int(area * F64(post.upright.depth()) * centimeters_a_tick.powi(3))
}

pub fn concrete_milliliters(built: Fence) -> Int {
  built.posts.sum(post => milliliters_for(built.plan, post))
}

pub fn bags(built: Fence) -> Int {
  spec bag = built.plan.settings.bag.milliliters
  claim (result - 1) * bag < concrete_milliliters(built) <= result * bag

  concrete_milliliters(built).ceil_div(built.plan.settings.bag.milliliters)
}

pub fn volume_text(system: Units, milliliters: Int) -> Text {
  match system {
    :metric => "{(F64(milliliters) / 1000.0).to_fixed(0)} liters"
    :imperial => "{(F64(milliliters) / 28_316.8).to_fixed(1)} cu ft"
  }
}

pub fn panel_count(built: Fence) -> Int { built.spans.count(span => not span.opening.is_gate) }

pub fn list(built: Fence) -> List<Item> {
  claim every post in built.posts {
    any item in result { is_bought_by(built, post, item) }
  }

  spec bays = built.spans.count(span => not span.opening.is_gate)
  claim bays == 0 or any item in result { item.ware == :panel and item.count == bays }
  claim bags(built) <= 0 or any item in result { item.ware == :bag and item.count == bags(built) }

  // Whatever closes a gap is on the list.
  spec board_count = range_list(0, built.spans.size).sum(i => boards.boards_under(built, i))
  claim board_count <= 0 or any item in result { item.ware == :board and item.count == board_count }
  claim every span in built.spans {
    sills.timbers_under(built.plan, span) == 0
      or any item in result { has_sill_of(built, span, item) }
  }

  claim every item in result {
    item.ware == :post or is_costed_by_the_piece(built.plan, item)
  }

  // A row is known by its ware, and its name tells the reader the same.
  claim every item in result { item.is_named_for_its_ware() }

  rows = posts(built)
    + [panels(built)]
    + gates(built)
    + [gravel_boards(built)]
    + timbers(built)
    + [concrete(built)]
  prove every post in built.posts {
    any item in rows { item.count > 0 and is_bought_by(built, post, item) }
  }

  prove every span in built.spans {
    sills.timbers_under(built.plan, span) == 0
      or any item in rows { item.count > 0 and has_sill_of(built, span, item) }
  }

  rows.filter(item => item.count > 0)
}

pub fn total(items: [Item]) -> Money? {
  claim (result is none) == any item in items { item.cost is none }
  claim if result is some(sum) { sum.units == items.sum(item => item.cost?.units else 0) }

  var sum: Money = 0
  for item in items { sum += try item.cost }
  sum
}

// Gives the total, or names what has no price. If nothing has a price, there's nothing to say.
pub fn bottom_line(items: [Item], typed: Prices) -> Text? {
  if typed.is_blank() or items.is_empty() { return none }
  if total(items) is some(sum) { return "Total: {sum}" }
  unpriced = Ware.all.filter(ware => items.any(item => item.ware == ware and item.cost is none))
  "No total, since there's no price for {unpriced.map(ware => ware.plural).join(" or ")}."
}

pub fn as_text(built: Fence) -> Text {
  items = list(built)
  var lines = items.map(item => {
    line = "{item.count} × {item.name}. {item.note}."
    if item.cost is some(cost) { "{line} Cost: {cost}" } else { line }
  })

  if bottom_line(items, built.plan.settings.prices) is some(line) { lines.push(line) }
  lines.join("\n")
}

// Makes a row of things that are priced by the piece.
fn by_the_piece(draft: Plan, ware: Ware, count: Int, name: Str, note: Str) -> Item {
  claim is_costed_by_the_piece(draft, result)

  Item { ware, count, name, note, cost: draft.settings.prices.cost_of(count, ware) }
}

// The item is for posts that are long enough for this one, and has one for each that needs that
// length. They're costed as bought.
pub spec fn is_bought_by(built: Fence, post: Post, item: Item) -> Bool {
  opaque
  length = length_to_buy(built.plan.units, post.upright.length())
  length >= post.upright.top - post.upright.foot
    and item.ware == :post
    and item.name == post_title(built.plan, length)
    and item.count
      == built.posts.count(it => length_to_buy(built.plan.units, it.upright.length()) == length)
    and built.plan.settings.prices.charge_for_posts(
      item.count * length,
      built.plan.units,
      item.cost,
    )
}

// The item has the timbers of every gate that's as wide as this one.
pub spec fn has_sill_of(built: Fence, span: Span, item: Item) -> Bool {
  opaque
  item.ware == :timber
    and item.name == timber_title(built.plan, span.opening.width)
    and item.count == built.spans.sum(it => {
      if it.opening.width == span.opening.width { sills.timbers_under(built.plan, it) } else { 0 }
    })
}

pub spec fn is_costed_by_the_piece(draft: Plan, item: Item) -> Bool {
  opaque
  price = draft.settings.prices.at(item.ware) else return item.cost is none
  item.cost is some(cost) and cost.units == item.count * price.units
}

pub spec fn Item.is_named_for_its_ware(self) -> Bool {
  opaque
  match @ware {
    :post => @name.starts_with("Post")
    :panel => @name.starts_with("Panel")
    :gate => @name.starts_with("Gate")
    :board => @name.starts_with("Gravel board")
    :timber => @name.starts_with("Sill timber")
    :bag => @name.starts_with("Concrete")
  }
}

fn post_title(draft: Plan, length: Int) -> Text {
  "Post, {draft.units.long(length)} long, {draft.units.short(draft.settings.post_width)} square"
}

fn posts(built: Fence) -> List<Item> {
  claim every post in built.posts {
    any item in result { item.count > 0 and is_bought_by(built, post, item) }
  }

  claim result.sum(item => item.count) == built.posts.size
  claim every item in result { item.ware == :post and item.is_named_for_its_ware() }

  system = built.plan.units
  lengths = built.posts.map(post => length_to_buy(system, post.upright.length()))
  counts = tally(lengths)
  items = counts.map(((length, count)) => {
    Item {
      ware: :post,
      count,
      name: post_title(built.plan, length),
      note: post_note(built, lengths, length),
      cost: built.plan.settings.prices.cost_of_posts(count * length, system),
    }
  })

  prove every length in lengths {
    lengths.count(it => it == length)
      == built.posts.count(it => length_to_buy(built.plan.units, it.upright.length()) == length)
  }

  items
}

fn post_note(built: Fence, lengths: [Int], length: Int) -> Text {
  positions = List.filled_by(lengths.size, i => i).filter(i => lengths[i] == length)
  names = positions.map(i => built.post_name(i)).join(", ")
  if stock(built.plan.units).has(length) { "For {names}" } else { "A special order, for {names}" }
}

fn panels(built: Fence) -> Item {
  claim result.ware == :panel and result.count == panel_count(built)
  claim is_costed_by_the_piece(built.plan, result) and result.is_named_for_its_ware()

  (system, chosen) = (built.plan.units, built.plan.settings)
  bays = built.spans.map(span => span.opening).filter(opening => not opening.is_gate)
  widths = bays.map(bay => bay.width).filter(width => width < chosen.panel_width)
  trims = tally(widths).map(((width, count)) => if count == 1 {
    system.long(width)
  } else {
    "{system.long(width)} (×{count})"
  })

  name = "Panel, {system.long(chosen.panel_width)} wide, {system.long(chosen.panel_height)} high"
  note: Text = if trims.is_empty() {
    "None to trim"
  } else {
    "Trim {widths.size} of them, to {trims.join(", ")}"
  }

  by_the_piece(built.plan, :panel, panel_count(built), name, note)
}

fn gates(built: Fence) -> List<Item> {
  claim result.sum(item => item.count) == built.plan.gates.size
  claim every item in result { is_costed_by_the_piece(built.plan, item) }
  claim every item in result { item.is_named_for_its_ware() }

  tally(built.plan.gates.map(gate => gate.width)).map(((width, count)) => {
    name = "Gate, for an opening of {built.plan.units.long(width)}"
    by_the_piece(built.plan, :gate, count, name, "With hinges and a latch")
  })
}

fn gravel_boards(built: Fence) -> Item {
  claim result.ware == :board
    and result.count == range_list(0, built.spans.size).sum(i => boards.boards_under(built, i))
  claim is_costed_by_the_piece(built.plan, result) and result.is_named_for_its_ware()

  draft = built.plan
  length = draft.units.long(draft.settings.panel_width)
  count = List.filled_by(built.spans.size, i => boards.boards_under(built, i)).sum()
  name = "Gravel board, {length} long, {draft.units.short(boards.board_height(draft))} high"
  by_the_piece(draft, :board, count, name, "To dig in under the panels with gaps")
}

fn timbers(built: Fence) -> List<Item> {
  claim every span in built.spans {
    sills.timbers_under(built.plan, span) == 0
      or any item in result { item.count > 0 and has_sill_of(built, span, item) }
  }

  claim every item in result { is_costed_by_the_piece(built.plan, item) }
  claim every item in result { item.is_named_for_its_ware() }

  silled = built.spans.filter(span => sills.timbers_under(built.plan, span) > 0)
  var widths = silled.map(span => span.opening.width).sorted()
  widths.dedup()
  prove every span in built.spans {
    sills.timbers_under(built.plan, span) == 0 or widths.has(span.opening.width)
  }

  widths.map(width => timbers_of_width(built, width))
}

fn timbers_of_width(built: Fence, width: Int) -> Item {
  claim every span in built.spans {
    if span.opening.width == width {
      result.count >= sills.timbers_under(built.plan, span) and has_sill_of(built, span, result)
    }
  }

  claim is_costed_by_the_piece(built.plan, result) and result.is_named_for_its_ware()

  draft = built.plan
  count = built.spans.sum(span => {
    if span.opening.width == width { sills.timbers_under(draft, span) } else { 0 }
  })

  by_the_piece(draft, :timber, count, timber_title(draft, width), timber_note(built, width))
}

fn timber_title(draft: Plan, width: Int) -> Text {
  height = draft.units.short(sills.timber_height(draft))
  "Sill timber, {draft.units.long(width)} long, {height} high"
}

fn timber_note(built: Fence, width: Int) -> Text {
  var names = List<Text>()
  for index, span in built.spans {
    count = sills.timbers_under(built.plan, span)
    if span.opening.width != width or count == 0 { continue }
    name = "gate {built.span_name(index)}"
    names.push(if count == 1 { name } else { "{name} (×{count})" })
  }

  "For {names.join(", ")}"
}

fn concrete(built: Fence) -> Item {
  claim result.ware == :bag and result.count == bags(built)
  claim is_costed_by_the_piece(built.plan, result) and result.is_named_for_its_ware()

  volume = volume_text(built.plan.units, concrete_milliliters(built))
  name = "Concrete, {built.plan.settings.bag.label} bag"
  by_the_piece(
    built.plan,
    :bag,
    bags(built),
    name,
    "{volume} for {built.posts.size.with_noun("hole")}",
  )
}

// Returns each different length, shortest first, with how many there are of it.
fn tally(lengths: [Int]) -> List<(Int, Int)> {
  claim every length in lengths {
    any it in result { it.0 == length }
  }

  claim every it in result { 0 < it.1 == lengths.count(length => length == it.0) }
  claim result.sum(it => it.1) == lengths.size

  var counts = Map<Int, Int>()
  for at, length in lengths {
    invariant every other: Int {
      (counts.get(other) else 0) == lengths[..at].count(it => it == other)
    }

    invariant every done in 0..at { counts.has(lengths[done]) }
    invariant every _, count in counts { count > 0 }
    invariant counts.values().sum() == at

    counts.get_or_insert(length, 0) += 1
  }

  pairs = counts.map((length, count) => (length, count))
  prove every it in pairs { counts.get(it.0) == it.1 }
  prove pairs.map(it => it.1) == counts.values()
  prove pairs.sum(it => it.1) == lengths.size
  pairs.sorted()
}
