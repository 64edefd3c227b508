import ./cargo { Kilograms, Line }
import ./tree { Entry }

// The entry that takes the most bytes to write.
const longest = Entry.contested(:carried(Line {
  quantity: Int.max_value(),
  unit_kg: Kilograms.units(Int.max_value()),
}))

fn layer_of(parent: Name?, prefix: Str, count: Int) -> Layer {
  var layer = Layer { parent, entries: Map() }
  for n in 0..count { layer.entries["{prefix}{n}"] = longest }
  layer
}

test "a job is refused just when a layer that it writes would be too large" {
  job: Job = each(:adopt("mid"), :adopt("top"), :delete("mid"))
  count = each(0, 1, 500)

  // No two layers mention the same item, so each shield, fold and rebase makes one larger.
  var tree = Tree.empty()
  tree.add(base, layer_of(none, "a", count))
  tree.add("mid", layer_of(base, "b", count + 1))
  tree.add("top", layer_of("mid", "c", count + 1))
  tree.add("side", layer_of(base, each("d", "a longer name "), count))

  var after = copy tree, largest = 0
  job.run(edit after, (stage, step) => {
    if stage.layers.get(step.name) is some(layer) {
      largest = max(largest, json.encode(layer).size + 1)
    }
  })

  expect check_fits("plans", tree, job, largest) succeeds
  expect check_fits("plans", tree, job, largest - 1) fails io.Error { reason: :too_large, .. }
}

test "an update is refused just when a child that it shields would be too large" {
  var tree = Tree.empty()
  tree.add(base, layer_of(none, "a", 1))
  tree.add("mid", layer_of(base, "b", each(1, 500)))
  tree.add("top", layer_of("mid", "c", each(0, 500)))

  job = Job.update("mid", :parent)
  largest = json.encode(job.rehearse(tree).after.layers["top"]).size + 1
  expect check_fits("plans", tree, job, largest) succeeds
  expect check_fits("plans", tree, job, largest - 1) fails io.Error { reason: :too_large, .. }
}

test "a job's record reads back as it was saved" (job: Job) {
  expect json.decode_saved<Job>(json.encode(job)) == job
}

test "a layer's file is within its bound" (layer: Layer) {
  expect encode("plans", base, layer, json.max_size).size <= size_bound(layer)
}

test "so is one with the longest figures, and names that need escapes" {
  layer = layer_of(Name(`"`.repeat(250)), `\`.repeat(each(0, 1000)), each(0, 1000))
  expect encode("plans", base, layer, json.max_size).size <= size_bound(layer)
}

test "a layer reads back as it was saved" (layer: Layer) {
  expect json.decode_saved<Layer>(encode("plans", base, layer, json.max_size)) == layer
}

test "a layer from before there were holds has only own entries, and is written as it was" {
  saved = `{"parent":"base","entries":{"lime":"removed","tyres":{"carried":{"quantity":8,"unit_kg":2400.500}}}}`
  layer = json.decode_saved<Layer>(saved)
  expect layer.entries.values()
    == [Entry.own(:removed), Entry.own(:carried(Line { quantity: 8, unit_kg: 2400.5 }))]
  expect encode("plans", "lean", layer, json.max_size) == "{saved}\n"
}

test "a layer from before entries were contested keeps its holds, and is written as it was" {
  saved = `{"parent":"base","entries":{"lime":{"held":{"carried":{"quantity":40,"unit_kg":1000.000}}},"rope":"removed","tyres":{"held":"removed"}}}`
  layer = json.decode_saved<Layer>(saved)
  expect layer.entries.values().map(entry => entry.kind) == [:held, :own, :held]
  expect encode("plans", "late", layer, json.max_size) == "{saved}\n"
}
