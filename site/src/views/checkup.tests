import test_tabs { BrowserTab, css, open_tab }
import ../pages { copied_list, enter, findings, open_with, pick }
import ../rules/plan { Gate, Plan, Spot }
import ../rules/sample_plans {
  alley, falling_fence, level_run, level_yard, pen, point, slope, spot, straight_fence, tree,
  yard_with_own_sizes,
}

with test_tabs

// The bank falls 380 in 3300, which is 211 under a whole panel, and the clearance adds 30.
test "the example's problems are each mended by their button" {
  tab = open_tab("/")
  expect findings(tab) == [
    "Biscuit could slip under in 1 place",
    "Gate D6–D7 jams at 10°",
    "241 mm gap under panel D3–D4",
  ]
  expect tab.texts(css("#side .flag")) == ["Jams", "241 mm"]
  expect tab.count(css("#yard .leak, #yard .blocked, #side .unsafe")) == 3
  tab.click("Flip swing")
  tab.click("Add a post")
  expect findings(tab) == ["Biscuit can't slip under"]
  expect tab.count(css("#yard .leak, #yard .blocked, #side .unsafe")) == 0
}

test "gravel boards close every panel's gap" {
  tab = open_with(slope())
  expect findings(tab)[..2]
    == ["Your dog could slip under in 3 places", "210 mm gap under panel A–A1"]
  tab.click("Close gaps with gravel boards")
  expect findings(tab) == ["Your dog can't slip under"]
  expect tab.count(css("#side .boarded")) == 3
}

test "a pinned post stays in the roots, and is reported" {
  tab = open_with(Plan { ..level_run(), trees: [tree(1900, 0, 400)], pins: [point(1900, 0)] })
  expect findings(tab) == ["Your dog can't slip under", "Post A1 is in tree roots"]
}

test "the example offers a yard of one's own" {
  tab = open_tab("/")
  tab.click("feet")
  expect findings(tab) == ["Draw the fence line"] and tab.value("Panel width") == "6'"
}

test "the dog isn't called safe while there's a gap under a gate" {
  tab = open_with(Plan { ..slope(), gates: [Gate { run: 0, mark: 1900, width: 1800 }] })
  tab.click("Close gaps with gravel boards")
  expect findings(tab) == ["Your dog could slip under in 1 place", "210 mm gap under gate A1–A2"]
  expect not tab.is_visible("Close gaps with gravel boards")
}

test "the gates aren't called clear while one jams" {
  var draft = Plan { ..pen(), gates: [Gate { run: 1, mark: 1000, width: 1000 }] }
  draft.settings.safe_gap = 210
  tab = open_with(draft)
  words = "No gap is over 210 mm. Every gate swings clear, going by these heights."
  expect not tab.is_visible(words)
  tab.click("Flip swing")
  expect tab.is_visible(words)
}

test "the posts that meet at a sharp corner are named" {
  tab = open_with(yard_with_own_sizes([(0, 0, 0), (5700, 0, 0), (4, 200, 0)]))
  expect findings(tab)[1..]
    == ["Post A2 is too near another run", "Post B1 is too near another run"]
}

test "a dip that a typed length leaves behind isn't passed over in silence" {
  corners = [(0, 0, 0), (5700, 0, 0), (5700, 3800, 0), (0, 3800, 0)]
  tab = open_with(Plan {
    ..yard_with_own_sizes(corners),
    is_closed: true,
    spots: [spot(5700, 1000, -400)],
  })

  expect findings(tab)[0] == "Your dog could slip under in 2 places"
  pick(tab, "Run A–B")
  enter(tab, "Run length", "6.1")

  // The dip is now 1 m from the first run, and 0.4 m from the second.
  expect findings(tab) == [
    "Measure more to be sure",
    "Height 1 may mean a gap under run A–B",
    "Height 1 may mean a gap under run B–C",
  ]
  expect tab.texts(css(".problems small")) == [
    "Measure the ground on the line, 5.7 m from A.",
    "Measure the ground on the line, 1 m from B.",
  ]
  expect tab.texts(css(".checkup .caveat")) == ["Off the line, so not checked for gaps: Height 1."]
}

test "a verdict with no gaps names each height that it left out, and each corner that it estimated" {
  var draft = Plan {
    ..pen(),
    spots: [
      spot(1000, 0, 470), spot(2000, 300, 370), spot(3000, 301, 270), spot(-200, -200, 590),
      spot(1000, 200, 400), spot(5700, 2000, 0),
    ],
  }

  draft.corners[1].height = none
  draft.corners[3].height = none
  tab = open_with(draft)
  expect tab.count(css(".checkup .caveat")) == 0
  tab.click("Close gaps with gravel boards")
  expect findings(tab) == ["Measure more to be sure"]
  expect tab.texts(css(".checkup .caveat")) == [
    "Off the line, so not checked for gaps: Height 3, Height 4, Height 5.",
    "Only estimated, so type a height to be sure: Corner B, Corner D.",
  ]
}

test "a safe verdict has no caveat if the whole line was measured" {
  tab = open_with(Plan { ..pen(), spots: [spot(1000, 0, 470)] })
  tab.click("Close gaps with gravel boards")
  expect tab.texts(css(".checkup p")) == ["No gap is over 150 mm."]
}

test "a gate that opens into an alley jams on its far side, until it's flipped" {
  tab = open_with(Plan { ..alley(700), gates: [Gate { run: 0, mark: 3000, width: 1000 }] })
  expect findings(tab)[1..] == ["Gate A2–A3 jams at 40°"]
  expect tab.texts(css(".problems small")) == ["Run C–D is in its way."]
  expect tab.texts(css("#side .flag")) == ["Jams"] and tab.count(css("#yard .blocked")) == 1
  tab.click("Flip swing")
  expect tab.is_visible("No gap is over 100 mm. Every gate swings clear, going by these heights.")
}

test "a gate on a corner post opens flat against the next run" {
  tab = open_with(Plan { ..level_yard(), gates: [Gate { run: 0, mark: 0, width: 1000 }] })
  expect tab.is_visible("No gap is over 100 mm. Every gate swings clear, going by these heights.")
}

test "a gate jams on a trunk, unless that's out of its reach" {
  gated = Plan { ..straight_fence(), gates: [Gate { run: 0, mark: 3000, width: 1500 }] }
  near = open_with(Plan { ..gated, trees: [tree(3500, 1000, 500)] })
  expect findings(near)[1..] == ["Gate A2–A3 jams at 55°"]
  expect near.texts(css(".problems small")) == ["The trunk of Tree 1 is in its way."]
  far = open_with(Plan { ..gated, trees: [tree(3500, 1700, 500)] })
  expect findings(far) == ["Your dog can't slip under"]
}

// Trunks stand on both sides of the gate, by its hinge, and then by its latch as well.
fn gate_among_trunks(count: Int) -> Plan {
  trunks = [(3200, 1000), (3200, -1000), (4400, 1000), (4400, -1000)][..count]
  gates: List<Gate> = [Gate { run: 0, mark: 3000, width: 1500 }]
  Plan { ..straight_fence(), gates, trees: trunks.map(((x, y)) => tree(x, y, 700)) }
}

fn jams(tab: BrowserTab) -> List<Text> { findings(tab).filter(it => it.contains(" jams at ")) }

test "a gate among trunks has a button for the rehanging that frees it, if one does" {
  (count, buttons): (Int, List<Text>) = each((2, ["Swap hinge"]), (3, ["Flip and swap"]), (4, []))
  tab = open_with(gate_among_trunks(count))
  expect jams(tab) == ["Gate A2–A3 jams at 70°"]
  expect tab.is_visible("The trunk of Tree 1 is in its way.")
  expect tab.texts(css(".problems button.small")) == buttons
  for button in buttons {
    tab.click(button)
    expect jams(tab) == []
  }
}

test "a post in roots gets different advice if it's free and if it's pinned" {
  shaded = Plan { ..straight_fence(), trees: [tree(5000, 0, 700)] }
  free = open_with(shaded)
  expect free.is_visible("No gap is over 100 mm. Every hole misses the roots.")
  pick(free, "Tree 1")
  enter(free, "Roots reach", "1.2")
  expect findings(free)[1..] == ["Post A3 is in tree roots"]
  expect free.is_visible("No panel can bridge them. Dig by hand, or move the line.")

  pinned = open_with(Plan { ..shaded, pins: [point(5000, 0)] })
  expect pinned.texts(css(".problems small"))
    == ["It stays where you put it. Move it, or dig by hand."]
}

// The ditch is in the third bay, whose panel hangs at 30 on posts that go down to -615.
fn ditched(height: Int, uses_boards: Bool = true) -> Plan {
  var draft = straight_fence()
  draft.spots = [spot(3700, 0, 0), spot(4700, 0, 0), spot(4200, 0, height)]
  draft.settings.uses_boards = uses_boards
  draft
}

// Returns the boards on the shopping list and in the Panels table, and the bays drawn with some.
fn boards_shown(tab: BrowserTab) -> (Int, Int, Int) {
  tab.click("Shopping list")
  items = tab.texts(css(".topic-shopping tbody :is(th, td)")).chunks(3).list()
  listed =
    items.filter(cells => cells[0].starts_with("Gravel board")).sum(cells => number(cells[1]))
  tab.click("Panels")
  tabled = tab.texts(css(".topic-panels tbody td:last-child")).sum(cell => number(cell))
  (listed, tabled, tab.count(css("#side .boarded")))
}

fn number(cell: Str) -> Int {
  if cell == "–" { 0 } else { cell.to_int() else panic("not a count") }
}

test "boards that end above their posts' feet close a ditch" {
  tab = open_with(ditched(-570))
  expect boards_shown(tab) == (4, 4, 1)
  expect tab.texts(css(".checkup h2.success")) == ["Your dog can't slip under"]
}

test "a ditch gets no boards until its posts go as deep as they would" {
  tab = open_with(ditched(-580))
  expect boards_shown(tab) == (0, 0, 0)
  expect findings(tab) == ["Your dog could slip under in 1 place", "610 mm gap under panel A2–A3"]
  expect tab.texts(css(".problems small"))
    == ["It's too deep for gravel boards, which would end below the foot of a post."]
  expect tab.count(css("#yard .leak, #side .unsafe")) == 2
  expect not tab.is_visible("Close gaps with gravel boards")
  enter(tab, "Least hole depth", "719")
  expect boards_shown(tab) == (0, 0, 0)
  enter(tab, "Least hole depth", "720")
  expect boards_shown(tab) == (5, 5, 1)
  expect tab.texts(css(".checkup h2.success")) == ["Your dog can't slip under"]
}

test "boards are only offered if they'd close a gap" {
  var draft = ditched(-580, uses_boards: false)
  deep = open_with(draft)
  expect deep.texts(css(".problems small")) == ["Up to 100 mm is safe."]
  expect not deep.is_visible("Close gaps with gravel boards")

  draft.spots.extend([spot(8500, 0, 0), spot(9000, 0, -200)])
  mixed = open_with(draft)
  expect findings(mixed)[0] == "Your dog could slip under in 2 places"
  mixed.click("Close gaps with gravel boards")
  expect findings(mixed) == ["Your dog could slip under in 1 place", "610 mm gap under panel A2–A3"]
  expect not mixed.is_visible("Close gaps with gravel boards")
}

fn is_green(tab: BrowserTab) -> Bool {
  tab.texts(css(".checkup h2.success")) == ["Your dog can't slip under"]
    and tab.count(css(".problems li")) == 0
}

fn is_unsure(tab: BrowserTab) -> Bool {
  findings(tab)[0] == "Measure more to be sure"
    and tab.count(css(".checkup .success, .checkup .danger")) == 0
    and not tab.screen().contains("No gap")
}

test "a dip just off the line leaves the verdict in doubt" {
  tab = open_with(Plan {
    ..straight_fence(),
    spots: [each(spot(4000, 400, -600), spot(4000, 1000, -101))],
  })

  expect is_unsure(tab)
  expect findings(tab)[1..] == ["Height 1 may mean a gap under run A–B"]
  expect tab.texts(css(".problems small")) == ["Measure the ground on the line, 4 m from A."]
  expect tab.texts(css(".checkup .caveat")) == ["Off the line, so not checked for gaps: Height 1."]
}

test "a dip that's shallow enough or far enough from the line raises no doubt" {
  spots: List<Spot> = [each(spot(4000, 1000, -100), spot(4000, 1100, -600))]
  expect is_green(open_with(Plan { ..straight_fence(), spots }))
}

test "a height on the line within 300 mm settles a doubt" {
  dip = spot(4000, 400, -600)
  expect is_green(open_with(Plan { ..straight_fence(), spots: [dip, spot(4300, 0, 0)] }))
  expect is_unsure(open_with(Plan { ..straight_fence(), spots: [dip, spot(4400, 0, 0)] }))
}

test "the verdict isn't green until every corner has been measured" {
  var draft = level_yard()
  for corner in 2..4 { draft.corners[corner].height = none }
  tab = open_with(draft)
  expect is_unsure(tab)
  expect tab.texts(css(".checkup p"))
    == ["Only estimated, so type a height to be sure: Corner C, Corner D."]
  pick(tab, "Corner C")
  enter(tab, "Ground height", "0")
  expect is_unsure(tab)
  pick(tab, "Corner D")
  enter(tab, "Ground height", "0")
  expect is_green(tab)
}

test "heights with no fence don't make the verdict green" {
  tab = open_with(Plan { ..Plan.empty(:metric), spots: [spot(0, 0, 0), spot(4000, 0, 0)] })
  expect findings(tab) == ["Draw the fence line"] and tab.count(css(".checkup .success")) == 0
}

test "a doubt is listed under a red verdict too, and leads to its height" {
  var draft = ditched(-580)
  draft.spots.push(spot(8000, -500, -300))
  tab = open_with(draft)
  expect tab.texts(css(".checkup h2.danger")) == ["Your dog could slip under in 1 place"]
  tab.click("Height 4 may mean a gap under run A–B")
  expect tab.value("Ground height") == "-0.3 m"
}

test "a gate is still called clear while a corner is unmeasured" {
  var draft = Plan { ..level_yard(), gates: [Gate { run: 0, mark: 3000, width: 1000 }] }
  draft.corners[2].height = none
  tab = open_with(draft)
  expect is_unsure(tab) and tab.is_visible("Every gate swings clear, going by these heights.")
}

const offer_of_sills = "Close gaps with sills under gates"

fn boarded_with_gate(width: Int, clearance: Int = 30) -> Plan {
  var draft = Plan { ..falling_fence(10), gates: [Gate { run: 0, mark: 3000, width }] }
  draft.settings.uses_boards = true
  draft.settings.clearance = clearance
  draft
}

test "a sill closes the gap under a gate" {
  tab = open_with(boarded_with_gate(1000))
  expect findings(tab)[1..] == ["130 mm gap under gate A2–A3"]
  tab.click(offer_of_sills)
  expect is_green(tab) and tab.is_checked("Sills under gates")
  expect copied_list(tab).has("1 × Sill timber, 1 m long, 150 mm high. For gate A2–A3.")
  expect tab.count(css("#side .sill")) == 1 and not tab.is_visible(offer_of_sills)
  tab.click("Undo")
  expect tab.count(css("#side .sill")) == 0 and tab.is_visible(offer_of_sills)
}

test "a wide gate's sill has two timbers" {
  tab = open_with(boarded_with_gate(3000))
  tab.click(offer_of_sills)
  expect is_green(tab) and tab.count(css("#side .sill")) == 2
  expect copied_list(tab).has("2 × Sill timber, 3 m long, 150 mm high. For gate A2–A3 (×2).")
}

test "a gate that can't have a sill isn't offered one, and its report says why" {
  deep = "It's too deep for a sill, which has two timbers at most. "
    + "Move it to flatter ground, or make it narrower."
  high: Text = "A sill would leave the 110 mm ground clearance, which is itself unsafe."
  (width, clearance, gap, why) =
    each((3100, 30, 340, deep), (1000, 110, 210, high), (3100, 110, 420, "{high} {deep}"))
  tab = open_with(boarded_with_gate(width, clearance: clearance))
  expect not tab.is_visible(offer_of_sills)
  tab.click("Sills under gates")
  expect findings(tab)[1..] == ["{gap} mm gap under gate A2–A3"]
  expect tab.texts(css(".problems small")) == [why]
  expect tab.count(css("#side .sill")) == 0
  expect not copied_list(tab).any(line => line.contains("Sill timber"))
}
