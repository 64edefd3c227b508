fn units(quantity: cargo.Quantity) -> Figures { :carried(Line { quantity, unit_kg: 1 }) }

// base <- lean <- leaner, and base <- late.
fn sample() -> Tree {
  var tree = Tree.empty()
  tree.add(base, Layer { parent: none, entries: Map() })
  for (name, parent) in [("lean", "base"), ("leaner", "lean"), ("late", "base")] {
    tree.add(name, Layer { parent: Name(parent), entries: Map() })
  }

  tree.put(base, "diesel", units(900))
  tree.put(base, "lime", units(40))
  tree
}

test "the nearest layer that mentions an item decides" {
  var tree = sample()
  tree.put("lean", "diesel", units(700))
  expect tree.find("leaner", "diesel") == units(700)
  expect tree.find("leaner", "lime") == units(40)
  expect tree.find("late", "diesel") == units(900)
  expect tree.find("late", "tyres") == :removed
}

test "a removal hides an item until a layer above adds it again" {
  var tree = sample()
  tree.put("lean", "lime", :removed)
  expect tree.cargo("leaner").keys() == ["diesel"]

  tree.put("leaner", "lime", units(0))
  expect tree.cargo("leaner").get("lime")?.quantity == 0
  expect not tree.cargo("lean").has("lime")
}

test "a layer keeps only differences" {
  var tree = sample()
  tree.put("lean", "diesel", units(700))
  tree.put("lean", "diesel", units(900))
  tree.put("lean", "tyres", :removed)
  expect tree.layers["lean"].entries.is_empty()
}

expect sample().children(base) == ["late", "lean"]
