test "a price is from 0 to 99999.99, with two decimals at most" {
  typed = ["0", "8.35", " 30 ", "6.5", ".5", "007", "99999.99"]
  expect typed.map(text => read(text)?.units else -1) == [0, 835, 3000, 650, 50, 700, 9_999_999]
}

test "a price with a sign, a currency, a comma or too many digits is refused, as nonsense is" {
  refused = [
    "-1", "−1", "-0", "+1", "30.005", "30.000", "100000", "99999999999999999999999", "1e2", "$5",
    "5 €", "1,000", "8,35", "1 000", "1.2.3", "1..", ".", "five", "NaN",
  ]
  for text in refused { expect read(text) is none }
}

test "half a hundredth rounds up, and anything less rounds down" {
  cheap = Prices { post: 0.01 }
  expect cheap.cost_of_posts(1499, :metric) == 0.01 and cheap.cost_of_posts(2500, :metric) == 0.03
  expect cheap.cost_of_posts(5 * foot / 2, :imperial) == 0.03
  expect cheap.cost_of_posts(5 * foot / 2 - 1, :imperial) == 0.02
}

test "a saved price that couldn't have been typed isn't read" {
  expect json.try_decode<Prices>(`{"bag":5.25}`) == Prices { bag: 5.25 }
  for text in [`{"bag":-1}`, `{"bag":30.005}`, `{"bag":100000}`] {
    expect json.try_decode<Prices>(text) is none
  }
}
