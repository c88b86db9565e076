// What the fence is built from, and the dog that it has to keep in.
import json { Json }
import ./prices { Prices }
import ./spacing { Style }
import ./units { Scale, Units, foot, inch }

pub data Settings {
  panel_width: Int,
  panel_height: Int,
  post_width: Int,
  post_depth: Int,
  hole_width: Int,
  clearance: Int,
  safe_gap: Int,
  bag: Bag,
  style: Style = :even,
  uses_boards: Bool = false,
  narrows_bays: Bool = false,
  uses_sills: Bool = false,
  rounds_marks: Bool = false,
  dog_name: Text = "",
  prices: Prices = Prices {},
}

pub Settings is Json

// `milliliters` is how much concrete a bag makes.
pub table Bag | label: Str | units: Units | milliliters: Int {
  kg_20       | "20 kg"    | :metric      | 9400
  kg_25       | "25 kg"    | :metric      | 11_750
  kg_30       | "30 kg"    | :metric      | 14_100
  lb_50       | "50 lb"    | :imperial    | 10_600
  lb_60       | "60 lb"    | :imperial    | 12_750
  lb_80       | "80 lb"    | :imperial    | 17_000
}

// The settings that are lengths, with the least and the most that each can be.
pub table Dimension | label: Str         | scale: Scale | metric: (Int, Int) | imperial: (Int, Int) {
  panel_width       | "Panel width"      | :long        | (600, 3700)        | (2 * foot, 12 * foot)
  panel_height      | "Panel height"     | :long        | (300, 3000)        | (foot, 10 * foot)
  post_width        | "Post width"       | :short       | (25, 200)          | (inch, 8 * inch)
  post_depth        | "Least hole depth" | :short       | (300, 1500)        | (foot, 5 * foot)
  hole_width        | "Hole width"       | :short       | (100, 600)         | (4 * inch, 2 * foot)
  clearance         | "Ground clearance" | :short       | (0, 200)           | (0, 8 * inch)
  safe_gap          | "Largest safe gap" | :short       | (20, 500)          | (inch, 20 * inch)
}

pub fn Dimension.limits(self, system: Units) -> (Int, Int) {
  if system == :metric { @metric } else { @imperial }
}

pub fn Settings.at(self, dimension: Dimension) -> edit Int {
  match dimension {
    :panel_width => @panel_width
    :panel_height => @panel_height
    :post_width => @post_width
    :post_depth => @post_depth
    :hole_width => @hole_width
    :clearance => @clearance
    :safe_gap => @safe_gap
  }
}

pub fn Settings.usual(system: Units) -> Settings {
  match system {
    :metric => Settings {
      panel_width: 1830,
      panel_height: 1200,
      post_width: 100,
      post_depth: 600,
      hole_width: 250,
      clearance: 30,
      safe_gap: 100,
      bag: :kg_25,
    }
    :imperial => Settings {
      panel_width: 6 * foot,
      panel_height: 4 * foot,
      post_width: 7 * inch / 2,
      post_depth: 2 * foot,
      hole_width: 10 * inch,
      clearance: inch,
      safe_gap: 4 * inch,
      bag: :lb_60,
    }
  }
}
