import ./cargo { Line }
import ./tree { Figures, base }

fn units(quantity: cargo.Quantity) -> Figures { :carried(Line { quantity, unit_kg: 1 }) }

// All of its entries are a planner's own.
fn tree_of(layers: [(Name, Name?, List<(cargo.Item, Figures)>)]) -> Tree {
  var tree = Tree.empty()
  for (name, parent, entries) in layers {
    own = Map.of(entries, ((item, figures)) => (item, Entry.own(figures)))
    tree.add(name, Layer { parent, entries: own })
  }

  tree
}

test "the other branches get their old values before the fold, and pruning comes last" {
  var tree = tree_of([
    (base, none, [("diesel", units(900)), ("lime", units(40))]),
    ("lean", base, [("diesel", units(700)), ("lime", :removed), ("tyres", units(8))]),
    ("late", base, [("diesel", units(700))]),
  ])
  var steps = List<Text>()
  adopt(edit tree, "lean", (_, step) => steps.push("{step.action.name} {step.name}"))

  expect steps == ["shield late", "fold base", "prune late", "prune lean"]
  var expected =
    tree_of([(base, none, [("diesel", units(700)), ("tyres", units(8))]), ("lean", base, [])])
  shields: Map<Item, Entry> =
    Map.of_pairs([("lime", Entry.held(units(40))), ("tyres", Entry.held(:removed))])
  expected.add("late", Layer { parent: base, entries: shields })
  expect tree == expected
}

test "a removal that's folded into a middle layer still hides base's item" {
  var tree = tree_of([
    (base, none, [("lime", units(40))]),
    ("lean", base, [("lime", units(30))]),
    ("leaner", "lean", [("lime", :removed)]),
  ])
  adopt(edit tree, "leaner", (_, _) => {})
  expect tree.cargo("lean").is_empty() and tree.cargo("leaner").is_empty()
}

test "base has nothing to be adopted into" {
  var tree = tree_of([(base, none, [])])
  expect adopt(edit tree, base, (_, _) => {}) fails Refusal.no_parent(base)
}

test "a deleted layer's removals and values pass to its children" {
  var tree = tree_of([
    (base, none, [("diesel", units(900)), ("lime", units(40)), ("salt", units(5))]),
    ("lean", base, [("diesel", units(700)), ("lime", :removed), ("salt", units(2))]),
    ("leaner", "lean", [("salt", units(5))]),
  ])
  delete(edit tree, "lean", (_, _) => {})

  expect tree.layers.keys() == ["base", "leaner"]
  expect tree.layers["leaner"] == Layer {
    parent: base,
    entries: Map.of_pairs([("diesel", Entry.own(units(700))), ("lime", Entry.own(:removed))]),
  }

  expect Job.delete(base).run(edit tree, (_, _) => {}) fails Refusal.undeletable(base)
}

// Generated trees have three items with few values, so that layers often agree and overlap.
type Mention = silent | removes | one | two
data Sketch { parent: u8, mentions: [Mention; 3], kinds: [Kind; 3] }
type Sketches = List<Sketch> where 2 <= it.size <= 8

fn name_at(index: Int) -> Name {
  if index == 0 { base } else { "s{index}" }
}

fn parent_index(sketches: Sketches, index: Int) -> Int { Int(sketches[index].parent) % index }

fn build(sketches: Sketches) -> Tree {
  var tree = Tree.empty()
  for index, sketch in sketches {
    var layer = Layer { parent: none, entries: Map() }
    if index > 0 { layer.parent = name_at(parent_index(sketches, index)) }
    for item, mention in sketch.mentions {
      figures: Figures = match mention {
        :silent => continue
        :removes => :removed
        :one => units(1)
        :two => units(2)
      }

      layer.entries["{item}"] = Entry { figures, kind: sketch.kinds[item] }
    }

    tree.add(name_at(index), layer)
  }

  tree
}

// The model: a scenario is a copy of its parent's cargo, with its own mentions applied.
fn model_cargo(sketches: Sketches, index: Int) -> cargo.Cargo {
  var lines: cargo.Cargo = if index == 0 {
    Map()
  } else {
    model_cargo(sketches, parent_index(sketches, index))
  }

  for item, mention in sketches[index].mentions {
    match mention {
      :silent => {}
      :removes => _ = lines.swap_remove("{item}")
      :one => lines["{item}"] = Line { quantity: 1, unit_kg: 1 }
      :two => lines["{item}"] = Line { quantity: 2, unit_kg: 1 }
    }
  }

  lines
}

fn has_only_differences(tree: Tree, name: Name) -> Bool {
  layer = tree.layers[name]
  layer.entries.all((item, entry) => entry.figures != tree.find(layer.parent, item))
}

test "an adoption agrees with the model at every step, and can resume from each" (
  sketches: Sketches,
  pick: u8,
) {
  chosen = 1 + Int(pick) % (sketches.size - 1)
  receiver = parent_index(sketches, chosen)
  var tree = build(sketches), stages: List<Tree> = [build(sketches)]
  adopt(edit tree, name_at(chosen), (stage, _) => stages.push(stage))

  expect stages.last() == tree
  expect tree.cargo(name_at(receiver)) == model_cargo(sketches, chosen)
  expect tree.layers[name_at(chosen)].entries.is_empty()
  for name in tree.children(name_at(receiver)) + [name_at(receiver)] {
    expect has_only_differences(tree, name)
  }

  for stage in stages {
    for index in 0..sketches.size {
      seen = stage.cargo(name_at(index))
      expect seen == model_cargo(sketches, index)
        or (index == receiver and seen == model_cargo(sketches, chosen))
    }

    var resumed = copy stage
    adopt(edit resumed, name_at(chosen), (_, _) => {})
    expect resumed == tree
  }
}

test "an update agrees with the model at every step, and can resume from each" (
  sketches: Sketches,
  pick: u8,
  keep: Keep?,
) {
  updated = 1 + Int(pick) % (sketches.size - 1)
  name = name_at(updated)

  // The model forgets the mentions that nobody chose, and contested ones unless they're kept.
  var expected = copy sketches
  for item, kind in sketches[updated].kinds {
    if kind is :held or (kind is :contested and keep == Keep.parent) {
      expected[updated].mentions[item] = :silent
    }
  }

  var without_contested = copy expected
  for item, kind in sketches[updated].kinds {
    if kind is :contested { without_contested[updated].mentions[item] = :silent }
  }

  job = Job.update(name, keep)
  var tree = build(sketches), stages: List<Tree> = [build(sketches)]
  if keep is none and model_cargo(expected, updated) != model_cargo(without_contested, updated) {
    expect job.run(edit tree, (stage, _) => stages.push(stage)) fails Refusal.contested(_, _, _)
    expect stages == [tree]
    return
  }

  job.run(edit tree, (stage, _) => stages.push(stage))
  expect stages.last() == tree
  expect tree.cargo(name) == model_cargo(expected, updated)
  expect tree.layers[name].entries.all((_, entry) => entry.kind is :own)
  for pruned_name in tree.children(name) + [name] { expect has_only_differences(tree, pruned_name) }

  for stage in stages {
    for index in 0..sketches.size {
      seen = stage.cargo(name_at(index))
      expect seen == model_cargo(sketches, index)
        or (index == updated and seen == model_cargo(expected, updated))
    }

    var resumed = copy stage
    job.run(edit resumed, (_, _) => {})
    expect resumed == tree
  }
}

test "a deletion agrees with the model at every step, and can resume from each" (
  sketches: Sketches,
  pick: u8,
) {
  doomed = name_at(1 + Int(pick) % (sketches.size - 1))
  var tree = build(sketches), stages: List<Tree> = [build(sketches)]
  delete(edit tree, doomed, (stage, _) => stages.push(stage))

  expect stages.last() == tree
  expect not tree.has(doomed) and tree.layers.size == sketches.size - 1
  for name in stages[0].children(doomed) { expect has_only_differences(tree, name) }

  for stage in stages {
    for index in 0..sketches.size {
      if name_at(index) == doomed and stage == tree { continue }
      expect stage.cargo(name_at(index)) == model_cargo(sketches, index)
    }

    if stage.has(doomed) {
      var resumed = copy stage
      delete(edit resumed, doomed, (_, _) => {})
      expect resumed == tree
    }
  }
}
