// What the person pays for each kind of thing. There's no currency.
import json { Json }
import ./units { Units, foot }

pub type Money = Decimal(2)
pub type Price = Money where 0 <= it <= 99_999.99

pub table Ware | label: Str    | plural: Str {
  post         | "Post"        | "posts"
  panel        | "Panel"       | "panels"
  gate         | "Gate"        | "gates"
  board        | "Board"       | "gravel boards"
  timber       | "Sill timber" | "sill timbers"
  bag          | "Bag"         | "bags of concrete"
}

// A post's price is for a meter or a foot of it.
pub data Prices {
  post: Price? = none,
  panel: Price? = none,
  gate: Price? = none,
  board: Price? = none,
  timber: Price? = none,
  bag: Price? = none,
}

pub Prices is Json

pub fn Prices.at(self, ware: Ware) -> Price? {
  match ware {
    :post => @post
    :panel => @panel
    :gate => @gate
    :board => @board
    :timber => @timber
    :bag => @bag
  }
}

pub fn Prices.set(edit self, ware: Ware, price: Price?) {
  claim every other: Ware {
    @at(other) == if other == ware { price } else { old @at(other) }
  }

  match ware {
    :post => @post = price
    :panel => @panel = price
    :gate => @gate = price
    :board => @board = price
    :timber => @timber = price
    :bag => @bag = price
  }
}

pub fn Prices.is_blank(self) -> Bool { self == Prices {} }

// Takes only digits and a point, and so no sign, exponent, comma or currency.
pub fn read(typed: Str) -> Price? {
  text = typed.trim()
  (_, decimals) = text.cut('.')
  if not text.bytes.all(byte => byte.is_digit() or byte == '.') { return none }
  if (decimals?.size else 0) > 2 { return none }
  Price.of(try Money.read(text))
}

pub fn Prices.cost_of(self, count: Int, ware: Ware) -> Money? {
  price: Money = try @at(ware)
  price * count
}

// `length` is that of all a row's posts together, so that the row is only rounded once.
pub fn Prices.cost_of_posts(self, length: Int, system: Units) -> Money? {
  require length >= 0
  claim @charge_for_posts(length, system, result)

  ticks = if system == :metric { 1000 } else { foot }
  Money.units(((try @post).units * length + ticks / 2) / ticks)
}

// The cost is the nearest hundredth to the exact one, or the higher if two are as near.
pub spec fn Prices.charge_for_posts(self, length: Int, system: Units, cost: Money?) -> Bool {
  price = @post else return cost is none
  ticks = if system == :metric { 1000 } else { foot }
  cost is some(it) and -ticks < 2 * (it.units * ticks - price.units * length) <= ticks
}
