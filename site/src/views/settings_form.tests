import test_tabs { BrowserTab, css }
import ../pages { copied_list, enter, findings, open_with, post_marks, saved_plan }
import ../rules/plan { Plan }
import ../rules/sample_plans { falling_fence, slope, straight_fence }

with test_tabs

test "narrower panels are respaced, evenly or whole" {
  tab = open_with(slope())
  enter(tab, "Panel width", "150 cm")
  expect tab.value("Panel width") == "1.5 m"
  expect tab.texts(css("#side .panel text")) == ["1.325 m", "1.325 m", "1.325 m", "1.325 m"]
  tab.click("Whole panels")
  expect tab.texts(css("#side .panel text")) == ["1.5 m", "1.5 m", "1.5 m", "0.8 m"]
}

test "the dog's name and size change the verdict" {
  tab = open_with(slope())
  enter(tab, "Dog's name", "Moose")
  enter(tab, "Largest safe gap", "210")
  expect findings(tab) == ["Moose can't slip under"]
  tab.click("Small")
  expect tab.value("Largest safe gap") == "75 mm"
  expect findings(tab)[0] == "Moose could slip under in 3 places"
}

test "each size of dog sets its safe gap, in the yard's units, which the posts are priced in too" {
  for (draft, gaps, label) in [
    (Plan.empty(:metric), ["50 mm", "75 mm", "100 mm", "150 mm"], "Post price per meter"),
    (Plan.empty(:imperial), [`2"`, `3"`, `4"`, `6"`], "Post price per foot"),
  ] {
    tab = open_with(draft)
    expect tab.is_visible(label)
    for i, size in ["Toy", "Small", "Medium", "Large"] {
      tab.click(size)
      expect tab.value("Largest safe gap") == gaps[i]
    }
  }
}

test "each field sets its own setting" {
  tab = open_with(slope())
  typed = [
    ("Panel height", "1.5"), ("Post width", "75"), ("Least hole depth", "700"),
    ("Hole width", "300"), ("Ground clearance", "10"),
  ]
  for (label, text) in typed { enter(tab, label, text) }
  tab.type("Concrete bag", "20 kg")
  tab.click("Gravel boards under unsafe gaps")
  expect saved_plan(tab).settings == Settings {
    ..slope().settings,
    panel_height: 1500,
    post_width: 75,
    post_depth: 700,
    hole_width: 300,
    clearance: 10,
    bag: :kg_20,
    uses_boards: true,
  }
}

test "a mistake is explained, and the field goes back to what it was" {
  tab = open_with(slope())
  enter(tab, "Panel width", "wide")
  expect tab.is_visible("“wide” isn't a length. Try something like 1.8 m or 150 mm.")
  enter(tab, "Panel width", "18")
  expect tab.is_visible("Panel width has to be from 0.6 m to 3.7 m.")
  enter(tab, "Panel width", "")
  expect tab.value("Panel width") == "1.8 m" and tab.is_disabled("Undo")
}

test "narrower bays pin nothing, can be undone, and outlast a reload" {
  tab = open_with(falling_fence(5))
  tab.click("Narrower bays on slopes")
  tab.click("Undo")
  expect tab.count(css("#side .panel")) == 6 and not tab.is_checked("Narrower bays on slopes")
  tab.click("Redo")
  tab.reload()
  expect tab.is_checked("Narrower bays on slopes") and saved_plan(tab).pins.is_empty()
  expect findings(tab) == ["Your dog can't slip under"]
  expect tab.texts(css("#side .panel text"))
    == ["1.328 m", "1.329 m", "1.328 m", "1.329 m", "1.328 m", "1.329 m", "1.329 m"]
}

test "round marks pin nothing, can be undone, and outlast a reload" {
  tab = open_with(straight_fence())
  tab.click("Round post marks")
  tab.click("Undo")
  expect post_marks(tab) == ["1.666", "3.333", "5", "6.666", "8.333"]
  expect not tab.is_checked("Round post marks")
  tab.click("Redo")
  tab.reload()
  expect tab.is_checked("Round post marks") and saved_plan(tab).pins.is_empty()
  expect post_marks(tab) == ["1.67", "3.33", "5", "6.67", "8.33"]
  expect copied_list(tab)[1].ends_with("Trim 6 of them, to 1.56 m (×2), 1.57 m (×4).")
  expect tab.texts(css("#side .panel text"))
    == ["1.57 m", "1.56 m", "1.57 m", "1.57 m", "1.56 m", "1.57 m"]
}
