import json
import test_tabs { BrowserTab, css, open_tab }
import ../pages { enter, findings, open_with, pick, saved_plan }
import ../rules/sample_plans { pen, slope, yard_with_own_sizes }

with test_tabs

test "a new yard starts with the line tool, and Undo brings back the old one" {
  tab = open_with(pen())
  pick(tab, "Corner C")
  tab.click("Yard")
  tab.click("Empty yard in meters")
  expect tab.is_visible("Click where the fence begins.")
  tab.click("Undo")
  expect saved_plan(tab) == pen()
}

test "a yard in feet is shown and typed in feet" {
  tab = open_tab("/")
  tab.click("Yard")
  tab.click("Example in feet and inches")
  pick(tab, "Run E–A")
  expect tab.is_visible(`Bays 18' 10" + posts 1' 2" + gates 0' = 20'`)
  enter(tab, "Run length", "21 ft 3 1/2")
  expect tab.value("Run length") == `21' 3½"`
}

test "a saved file opens again, and any other file changes nothing" {
  tab = open_with(pen())
  tab.click("Yard")
  tab.click("Save to a file")
  tab.add_file("mine.json", "application/json", tab.downloads()[0].body)
  tab.add_file("other.json", "application/json", "[1, 2]".bytes)
  tab.click("Yard")
  tab.click("Empty yard in feet and inches")
  tab.type(css("input[type=file]"), "mine.json")
  tab.type(css("input[type=file]"), "other.json")
  expect tab.is_visible("That file isn't a fence plan that this page can build.")
  expect saved_plan(tab) == pen()
}

test "the help opens and closes" {
  tab = open_tab("/")
  tab.click("Help")
  expect tab.is_visible("Draw the line.")
  tab.click("Got it")
  expect not tab.is_visible("Draw the line.")
}

fn choose(tab: BrowserTab, item: Str) {
  tab.click("Yard")
  tab.click(item)
}

test "a look at the example and a reload don't lose one's own yard" {
  tab = open_with(pen())
  choose(tab, "Example in meters")
  tab.reload()
  choose(tab, "Back to the 19 m fence")
  expect saved_plan(tab) == pen()
}

fn open_file(tab: BrowserTab, draft: Plan) {
  name = "{draft.line(0).length()}.json"
  tab.add_file(name, "application/json", json.encode(draft).bytes)
  tab.type(css("input[type=file]"), name)
}

fn ways_back(tab: BrowserTab) -> List<Text> {
  tab.click("Yard")
  items = tab.texts(css("[role=menuitem]")).filter(item => item.starts_with("Back"))
  tab.press("escape")
  items
}

test "however a yard is replaced, another tab can still go back to it" {
  set_time_limit(120s)
  (first, second) = (open_with(pen()), open_tab("/"))
  for item in [some("Empty yard in meters"), some("Example in feet and inches"), none] {
    if item is some(label) { choose(second, label) } else { open_file(second, slope()) }
    second.click("Toy")
    second.reload()
    expect saved_plan(first) != pen()
    choose(first, "Back to the 19 m fence")
    expect saved_plan(first) == pen()
  }
}

test "the last ten yards are kept, newest first, but not an untouched example or empty one" {
  set_time_limit(120s)
  tab = open_tab("/")
  choose(tab, "Empty yard in feet and inches")
  for meters in 1..=12 {
    open_file(tab, yard_with_own_sizes([(0, 0, 0), (1000 * meters, 0, 0)]))
    if meters == 1 { expect ways_back(tab) == [] }
  }

  expect ways_back(tab) == List.filled_by(10, i => "Back to the {11 - i} m fence")
}
