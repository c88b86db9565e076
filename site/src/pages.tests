// Helpers for the page tests.
import json
import test_tabs { BrowserTab, css, open_blank_tab }
import ./drawing/camera { Camera }
import ./rules/geometry { Place }
import ./rules/plan { Plan }

pub fn open_with(draft: Plan, has_touch: Bool = false) -> BrowserTab {
  tab = open_blank_tab()
  if has_touch { tab.add_touch_screen() }
  tab.visit("/")
  tab.store(:local, "plan", json.encode(draft))
  tab.reload()
  tab
}

pub fn open_wide(draft: Plan) -> BrowserTab {
  tab = open_with(draft)
  tab.resize(1400, 900)
  tab
}

pub fn saved_plan(tab: BrowserTab) -> Plan {
  json.decode<Plan>(tab.stored(:local, "plan") else panic("nothing has been saved"))
}

pub fn findings(tab: BrowserTab) -> List<Text> { tab.texts(css(".checkup h2, .problems strong")) }

// Returns the lines of the shopping list, as it's copied.
pub fn copied_list(tab: BrowserTab) -> List<Text> {
  tab.click("Copy list")
  (tab.copied() else panic("nothing was copied")).lines().map(line => "{line}")
}

// Returns where the Posts table says to dig, between the two ends of a straight fence.
pub fn post_marks(tab: BrowserTab) -> List<Text> {
  tab.click("Posts")
  cells = tab.texts(css(".topic-posts tbody td:nth-child(3)"))
  cells[1..cells.size - 1].map(cell => cell.replace(" m from A", ""))
}

pub fn enter(tab: BrowserTab, label: Str, text: Str) {
  tab.type(label, text)
  tab.press("enter")
}

// Presses just these keys and then Enter, without clicking in a field or clearing it.
pub fn key_in(tab: BrowserTab, keys: Str) {
  for key in keys.chars { tab.press("{key}") }
  tab.press("enter")
}

// Says whether no two of the things that a selector matches overlap on the screen.
pub fn are_apart(tab: BrowserTab, selector: Str) -> Bool {
  boxes = tab.bounding_boxes(css(selector))
  expect boxes.size > 1
  boxes.all(a => {
    1 == boxes.count(b => {
      a.x < b.x + b.width and b.x < a.x + a.width and a.y < b.y + b.height and b.y < a.y + a.height
    })
  })
}

pub fn in_yard(name: Str) -> Text { css("#yard [aria-label='{name}']") }

// Selects a piece by the keyboard, which works even if another is drawn over its middle.
pub fn pick(tab: BrowserTab, name: Str) { tab.press_in(in_yard(name), "space") }

// `framed` is the plan that the view was fitted to.
pub fn point_at_yard(tab: BrowserTab, framed: Plan, x: Int, y: Int) {
  pixel = yard_pixel(tab, framed, x, y)
  tab.point_at(css("#yard"), pixel.x, pixel.y)
}

pub fn click_yard(tab: BrowserTab, framed: Plan, x: Int, y: Int) {
  point_at_yard(tab, framed, x, y)
  tab.pointer_down()
  tab.pointer_up()
}

pub fn tap_yard(tab: BrowserTab, framed: Plan, x: Int, y: Int) {
  pixel = yard_pixel(tab, framed, x, y)
  tab.finger_down(css("#yard"), pixel.x, pixel.y)
  tab.finger_up()
}

pub fn yard_pixel(tab: BrowserTab, framed: Plan, x: Int, y: Int) -> Place {
  box = tab.bounding_box(css("#yard"))
  Camera.framing(framed, box.width, box.height).pixel(Place { x: F64(x), y: F64(y) })
}
