import test_tabs { BrowserTab, css }
import ../pages { enter, findings, open_with }
import ../rules/sample_plans { falling_fence, hill_yard, level_yard, priced_fence }

with test_tabs

// Returns each way's name and badges, and then its gaps, posts and total.
fn rows(tab: BrowserTab) -> List<Text> {
  cells = tab.texts(css(".ways tbody :is(th, td)")).map(cell => cell.words().list().join(" "))
  cells.chunks(4).list().map(row => row.join(" | "))
}

test "the best way follows the prices, and one click chooses it" {
  tab = open_with(priced_fence())
  expect rows(tab) == [
    "Neither In use | 6 | 7 | 382.75",
    "Boards Best | 0 | 7 | 418.75",
    "Narrower bays | 0 | 8 | 440.28",
    "Both | 0 | 8 | 440.28",
  ]
  enter(tab, "Board price", "10")
  tab.click("Narrower bays")
  expect rows(tab) == [
    "Neither | 6 | 7 | 382.75",
    "Boards | 0 | 7 | 442.75",
    "Narrower bays In use Best | 0 | 8 | 440.28",
    "Both | 0 | 8 | 440.28",
  ]
  expect tab.is_visible("Total: 440.28") and findings(tab) == ["Your dog can't slip under"]
  tab.click("Undo")
  expect tab.is_visible("Total: 382.75") and tab.value("Board price") == "10.00"
}

test "a way that flips both switches is undone in one step" {
  tab = open_with(priced_fence())
  tab.click("Both")
  expect tab.is_checked("Gravel boards under unsafe gaps")
  expect tab.is_checked("Narrower bays on slopes")
  tab.click("Undo")
  expect rows(tab)[0] == "Neither In use | 6 | 7 | 382.75" and tab.is_disabled("Undo")
}

test "the ways go by round marks, and choosing one leaves them on" {
  tab = open_with(priced_fence())
  tab.click("Narrower bays on slopes")
  tab.click("Round post marks")
  expect rows(tab) == [
    "Neither | 6 | 7 | 382.75",
    "Boards Best | 0 | 7 | 418.75",
    "Narrower bays In use | 0 | 8 | 440.28",
    "Both | 0 | 8 | 440.28",
  ]
  tab.click("Neither")
  tab.click("Posts")
  expect tab.is_checked("Round post marks")
  expect tab.texts(css(".topic-posts tbody td:nth-child(3)"))[1..6]
    == ["1.67 m from A", "3.33 m from A", "5 m from A", "6.67 m from A", "8.33 m from A"]
}

test "no way is best while one lacks a total" {
  tab = open_with(priced_fence())
  enter(tab, "Board price", "")
  expect rows(tab) == [
    "Neither In use | 6 | 7 | 382.75",
    "Boards | 0 | 7 | –",
    "Narrower bays | 0 | 8 | 440.28",
    "Both | 0 | 8 | 440.28",
  ]
}

test "each way counts a gate's gap until it has a sill" {
  tab = open_with(hill_yard())
  expect tab.texts(css(".ways tbody td:nth-child(2)")) == ["17", "1", "1", "1"]
  tab.click("Sills under gates")
  expect tab.texts(css(".ways tbody td:nth-child(2)")) == ["16", "0", "0", "0"]
}

test "the totals and costs aren't cut off in a narrow window" {
  tab = open_with(priced_fence())
  for width in [360, 1024] {
    tab.resize(width, 740)
    edge = tab.bounding_box(css(".results"))
    cells = tab.bounding_boxes(css(":is(.ways, .topic-shopping) tbody td:last-child"))
    expect cells.size == 7 and cells.all(cell => cell.x + cell.width <= edge.x + edge.width)
  }
}

test "a level yard has nothing to compare" { expect rows(open_with(level_yard())).is_empty() }

test "narrower bays are offered unless the slope is too steep for them" {
  offer = "Close gaps with narrower bays"
  expect not open_with(falling_fence(25)).is_visible(offer)
  tab = open_with(falling_fence(10))
  tab.click(offer)
  expect tab.count(css("#side .panel")) == 13 and not tab.is_visible(offer)
}
