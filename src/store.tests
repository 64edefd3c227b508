import ./cargo { Kilograms, Line }
import ./tree { Figures }

// The figures that take the most bytes to write.
const longest: Figures =
  :carried(Line { quantity: Int.max_value(), unit_kg: Kilograms.units(Int.max_value()) })

fn layer_of(parent: Name?, prefix: Str, count: Int) -> Layer {
  var layer = Layer { parent, entries: Map() }
  for n in 0..count { layer.entries["{prefix}{n}"] = longest }
  layer
}

test "a job is refused just when a layer that it writes would be too large" {
  job: Job = each(:adopt("mid"), :adopt("top"), :delete("mid"))
  count = each(0, 1, 500)

  // No two layers mention the same item, so each shield, fold and rebase makes one larger.
  var tree = Tree.empty()
  tree.add(base, layer_of(none, "a", count))
  tree.add("mid", layer_of(base, "b", count + 1))
  tree.add("top", layer_of("mid", "c", count + 1))
  tree.add("side", layer_of(base, each("d", "a longer name "), count))

  var after = copy tree, largest = 0
  job.run(edit after, (stage, step) => {
    if stage.layers.get(step.name) is some(layer) {
      largest = max(largest, json.encode(layer).size + 1)
    }
  })

  expect check_fits("plans", tree, job, largest) succeeds
  expect check_fits("plans", tree, job, largest - 1) fails io.Error { reason: :too_large, .. }
}

test "a layer's file is within its bound" (layer: Layer) {
  expect encode("plans", base, layer, json.max_size).size <= size_bound(layer)
}

test "so is one with the longest figures, and names that need escapes" {
  layer = layer_of(Name(`"`.repeat(250)), `\`.repeat(each(0, 1000)), each(0, 1000))
  expect encode("plans", base, layer, json.max_size).size <= size_bound(layer)
}
