type Ticks = Int where -longest <= it <= longest

test "lengths are written as a tape measure shows them" {
  expect [0, 50, 1830, 12_000, -1005].map(ticks => Units.metric.long(ticks))
    == ["0 m", "0.05 m", "1.83 m", "12 m", "-1.005 m"]
  expect Units.metric.short(1830) == "1830 mm"
  expect [0, 72, 768, 605].map(ticks => Units.imperial.long(ticks))
    == [`0'`, `0' 9"`, `8'`, `6' 3⅝"`]
  expect [0, 4, 28, -768].map(ticks => Units.imperial.short(ticks)) == [`0"`, `½"`, `3½"`, `-96"`]
}

test "whatever is written reads back exactly" (units: Units, scale: Scale, ticks: Ticks) {
  expect units.read(units.write(ticks, scale), scale) == ticks
}

test "a measurement is never split, and the rest of the text is" {
  expect unbreakable_parts("Post, 2.1 m long, 100 mm square")
    == ["Post,", "2.1 m", "long,", "100 mm", "square"]
  expect unbreakable_parts(`to 4' 8½", 5', 0' 9" (×2)`) == ["to", `4' 8½",`, "5',", `0' 9"`, "(×2)"]
  expect unbreakable_parts("2.8 cu ft, 131 liters, 25 kg or 60 lb")
    == ["2.8 cu ft,", "131 liters,", "25 kg", "or", "60 lb"]
}

test "whatever is written stays in one part" (units: Units, scale: Scale, ticks: Ticks) {
  length = units.write(ticks, scale)
  expect unbreakable_parts("to {length}, {length}") == ["to", "{length},", length]
}

test "a metric length can be typed in any unit" {
  expect Units.metric.read(each("1.83", "1,83", " 183 CM", "1830mm", "+1.83 m"), :long) == 1830
  expect Units.metric.read(each("1830", "1.83m"), :short) == 1830
  expect Units.metric.read("-.4", :long) == -400
}

test "an imperial length can be typed in the usual ways" {
  expect Units.imperial.read(each("6.5", "6'6", `6' 6"`, "6 ft 6 in", "78in", "6 1/2"), :long)
    == 624
  expect Units.imperial.read(each("3.5", "3 1/2", `3½"`, "7/2 inches"), :short) == 28
}

test "nonsense isn't a length" (units: Units, scale: Scale) {
  typed = each("", "-", "tall", "1e3", "nan", "--2", "1/0", "0/0", "1 2", "99999999", "1,830 mm")
  expect units.read(typed, scale) is none
}

test "a number that's too long is told from nonsense, and its unit is named if none was typed" {
  expect Units.metric.read("1000", :long) == longest
    and Units.metric.read("1000.001", :long) is none
  expect Units.metric.complaint("6500", :long) == "“6500” was read as meters, and is too long."
  expect Units.imperial.complaint("20000", :long) == "“20000” was read as feet, and is too long."
  expect Units.metric.complaint("2000000", :short).contains("read as millimeters")
  expect Units.imperial.complaint("2000000", :short).contains("read as inches")
  expect Units.metric.complaint("650000 cm", :long) == "“650000 cm” is too long."
  expect Units.imperial.complaint(each("tall", "1/0", "0/0"), :long).contains("isn't a length")
}
