test is_plain_name {
  "drill rod, 3 m" => true
  "kjøtt"          => true
  ""               => false
  "diesel "        => false
  "\u{a0}diesel"   => false
  "a\nb"           => false
}

test "weights are written to the gram" {
  for (grams, text) in [(0, "0.000"), (7, "0.007"), (-250, "-0.250"), (1_234_500, "1234.500")] {
    expect kilograms_text(big.Integer.from_int(grams)) == text
  }
}

test "a total is exact, even beyond 128 bits" {
  heaviest = Line { quantity: Int.max_value(), unit_kg: Kilograms.units(Int.max_value()) }
  cargo: Cargo = Map.of_pairs([("a", heaviest), ("b", heaviest), ("c", heaviest)])
  expect kilograms_text(total_grams(cargo)) == "255211775190703847542190723352697503.747"
}
