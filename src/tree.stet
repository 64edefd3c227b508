// The scenarios, each of which is a layer of differences from its parent.
part tree_proofs

import json { Json }
import ./cargo { Cargo, Item, Kilograms, Line, is_plain_name }

// A scenario's name is also its file's. Linux allows that 255 bytes, of which ".json" takes five.
pub type Name = Text
  where is_plain_name(it) and it.size <= 250 and not it.has('/') and not it.starts_with("."),
    "must be a plain name of at most 250 bytes, with no slash and no dot in front"

// The one scenario that has no parent.
pub const base: Name = "base"

// What a scenario ships of an item. In a layer, `removed` hides what the layers beneath it say.
pub type Figures = carried(Line) | removed

pub fn Figures.line(self) -> Line? {
  if self is :carried(line) { line } else { none }
}

pub type Kind =
  | own        // a planner chose it for this scenario
  | held       // a job wrote it as a shield, so nobody chose it
  | contested  // a planner chose it, but an adopted choice conflicts with it

// What a layer says about an item.
pub data Entry { figures: Figures, kind: Kind }

pub fn Entry.own(figures: Figures) -> Entry { Entry { figures, kind: :own } }
pub fn Entry.held(figures: Figures) -> Entry { Entry { figures, kind: :held } }
pub fn Entry.contested(figures: Figures) -> Entry { Entry { figures, kind: :contested } }

// In a file, a planner's own entry is just its figures.
pub type SavedEntry = carried(Line) | removed | held(Figures) | contested(Figures)

pub Entry is StandIn {
  fn stand_in(self) -> SavedEntry {
    match @kind {
      :own => if @figures is :carried(line) { :carried(line) } else { :removed }
      :held => :held(@figures)
      :contested => :contested(@figures)
    }
  }

  fn from_stand_in(take saved: SavedEntry) -> Entry? {
    match saved {
      :carried(line) => Entry.own(:carried(line))
      :removed => Entry.own(:removed)
      :held(figures) => Entry.held(figures)
      :contested(figures) => Entry.contested(figures)
    }
  }
}

pub data Layer { parent: Name?, entries: Map<Item, Entry> }
pub Layer is Json { is_saved = true }

// Why a request can't be carried out.
pub type Refusal =
  | no_scenario(Name)
  | name_taken(Name)
  | name_alike(Name)
  | no_parent(Name)
  | undeletable(Name)
  | no_item(Name, Item)
  | nothing_to_remove(Name, Item)
  | no_weight(Name, Item)
  | two_weights(Name, Item, Kind, here: Kilograms, inherited: Kilograms)
  | behind(Name, held: Size, contested: Size, first: Item)
  | contested(Name, count: Size, first: Item)

pub Refusal is Shown {
  fn text(self) -> Text {
    match self {
      :no_scenario(name) => "there's no scenario named {name}"
      :name_taken(name) => "there's already a scenario named {name}"
      :name_alike(name) => "this disk can't tell {name} from a name that's already in use"
      :no_parent(name) => "{name} has no parent"
      :undeletable(name) => "{name} is the bottom layer, so it can't be deleted"
      :no_item(name, item) => "{name} has no {item}"
      :nothing_to_remove(name, item) => "there's no {item} to remove in {name} or its parent"
      :no_weight(name, item) => "{item} is new to {name}, so it needs a unit weight"
      :two_weights(name, item, kind, here, inherited) =>
        "{item} is {kind.name} in {name} at {here.text()} kg a unit, but its parent has "
          + "{inherited.text()} kg, so it needs a unit weight"
      :behind(name, held, contested, first) => {
        items = count_of_items(held + contested)
        "{name} is behind on {items} ({held} held, {contested} contested), starting with {first}, "
          + "so it would undo an earlier adoption. Use `update` or `reset` to follow the parent, "
          + "or --overwrite to adopt those figures too"
      }
      :contested(name, count, first) =>
        "{name} is contested on {count_of_items(count)}, starting with {first}. "
          + "Settle each by an edit, or all at once with --keep own or --keep parent"
    }
  }
}

fn count_of_items(count: Int) -> Text {
  if count == 1 { "1 item" } else { "{count} items" }
}

pub type Tree { pub readonly layers: Map<Name, Layer>, ranks: Map<Name, Size> }
  // Each parent exists, and has a lower rank than its children, so the layers never form a loop.
  claim every name, layer in @layers {
    if layer.parent is some(parent) {
      @layers.has(parent) and (@ranks.get(parent) else 0) < (@ranks.get(name) else 0)
    }
  }

pub fn Tree.empty() -> Tree { Tree { layers: Map(), ranks: Map() } }

pub spec fn Tree.rank(self, name: Name) -> Int { @ranks.get(name) else 0 }

// What a scenario resolves an item to. The nearest layer that mentions the item decides.
pub spec fn Tree.resolved(self, name: Name, item: Item) -> Figures {
  decreases @rank(name)

  layer = @layers.get(name) else return :removed
  if layer.entries.get(item) is some(entry) { return entry.figures }
  parent = layer.parent else return :removed
  @resolved(parent, item)
}

// What a layer on top of `parent` resolves an item to, if it doesn't mention that item.
pub spec fn Tree.beneath(self, parent: Name?, item: Item) -> Figures {
  if parent is some(name) { @resolved(name, item) } else { :removed }
}

// What a scenario would resolve an item to, if this were its layer.
pub spec fn Tree.through(self, layer: Layer, item: Item) -> Figures {
  layer.entries.get(item)?.figures else @beneath(layer.parent, item)
}

// What the scenario's layer itself says about an item.
pub spec fn Tree.entry(self, name: Name, item: Item) -> Entry? {
  layer = try @layers.get(name)
  layer.entries.get(item)
}

pub spec fn Tree.is_own(self, name: Name, item: Item) -> Bool {
  @entry(name, item) is some(entry) and entry.kind is :own
}

pub spec fn Tree.is_held_or_contested(self, name: Name, item: Item) -> Bool {
  @entry(name, item) is some(entry) and entry.kind is :held | :contested
}

// Whether the scenario has a held or contested entry that differs from what it inherits.
pub spec fn Tree.counts_as_behind(self, name: Name) -> Bool {
  @layers.get(name) is some(layer) and any item, entry in layer.entries {
    entry.kind is :held | :contested and entry.figures != @beneath(layer.parent, item)
  }
}

// Whether the scenario, or one beneath it, is behind on this item.
pub spec fn Tree.has_layer_behind_on(self, name: Name, item: Item) -> Bool {
  decreases @rank(name)

  layer = @layers.get(name) else return false
  (@is_held_or_contested(name, item) and @resolved(name, item) != @beneath(layer.parent, item))
    or (layer.parent is some(parent) and @has_layer_behind_on(parent, item))
}

// The entry that gives a scenario its figures for an item, in its own layer or one beneath it.
pub spec fn Tree.deciding_entry(self, name: Name, item: Item) -> Entry? {
  decreases @rank(name)

  layer = try @layers.get(name)
  layer.entries.get(item) else @deciding_entry(try layer.parent, item)
}

// Whether every child of `name` has an entry for the item, so that none inherits it.
pub spec fn Tree.is_covered(self, name: Name, item: Item) -> Bool {
  every _, layer in @layers {
    if layer.parent == name { layer.entries.has(item) }
  }
}

// Whether the layer has no entry that only repeats what it would inherit.
pub spec fn Tree.repeats_nothing(self, layer: Layer) -> Bool {
  every item, entry in layer.entries { entry.figures != @beneath(layer.parent, item) }
}

pub spec fn Tree.is_pruned(self, name: Name) -> Bool {
  @layers.get(name) is some(layer) and @repeats_nothing(layer)
}

// Whether these trees differ in no layer but `name`.
pub spec fn Tree.differs_only_in(self, other: Tree, name: Name) -> Bool {
  identical(@ranks, other.ranks) and every each_name: Name {
    each_name == name or identical(@layers.get(each_name), other.layers.get(each_name))
  }
}

// Whether every layer but `added` is just as it is in `was`.
pub spec fn Tree.has_other_layers_of(self, was: Tree, added: Name) -> Bool {
  every name: Name {
    name == added or identical(@layers.get(name), was.layers.get(name))
  }
}

// Whether `name` has exactly the figures that `source` has in `was`.
pub spec fn Tree.matches(self, name: Name, was: Tree, source: Name) -> Bool {
  @layers.has(name) and every item: Item { @resolved(name, item) == was.resolved(source, item) }
}

// Whether `name` has exactly the figures that `layer` would give it in `was`.
pub spec fn Tree.shows(self, name: Name, was: Tree, layer: Layer) -> Bool {
  @layers.has(name) and every item: Item { @resolved(name, item) == was.through(layer, item) }
}

// Whether every scenario but `changed` has exactly the figures that it has in `was`.
pub spec fn Tree.keeps_others(self, was: Tree, changed: Name) -> Bool {
  every name: Name {
    if name != changed {
      @layers.has(name) == was.layers.has(name)
        and every item: Item { @resolved(name, item) == was.resolved(name, item) }
    }
  }
}

// Whether every scenario has exactly the figures that it has in `was`.
pub spec fn Tree.keeps_all(self, was: Tree) -> Bool {
  every name: Name {
    @layers.has(name) == was.layers.has(name)
      and every item: Item { @resolved(name, item) == was.resolved(name, item) }
  }
}

// Whether this is `was` with `name` resolving `item` to `figures`, and no other entry touched. The
// layer mentions the item only if it has to, and then as a planner's own.
pub spec fn Tree.is_edit(self, was: Tree, name: Name, item: Item, figures: Figures) -> Bool {
  @differs_only_in(was, name)
    and @layers.get(name) is some(layer)
    and was.layers.get(name) is some(earlier)
    and layer.parent == earlier.parent
    and @resolved(name, item) == figures
    and layer.entries.has(item) == (figures != was.beneath(layer.parent, item))
    and layer.entries.has(item) == @is_own(name, item)
    and every other: Item {
      other == item or layer.entries.get(other) == earlier.entries.get(other)
    }
}

pub fn Tree.has(self, name: Name) -> Bool {
  claim result == @layers.has(name)

  @layers.has(name)
}

pub fn Tree.check_has(self, name: Name) {
  if not @has(name) { fail Refusal.no_scenario(name) }
}

pub fn Tree.parent(self, name: Name) -> Name {
  @check_has(name)
  @layers[name].parent else fail Refusal.no_parent(name)
}

// Looks for an item in the layer `top`, and then in those beneath it.
pub fn Tree.find(self, top: Name?, item: Item) -> Figures {
  require if top is some(name) { @has(name) }
  claim result == @beneath(top, item)

  var next: read Name? = top
  while next is some(name) {
    invariant @beneath(next, item) == @beneath(top, item)
    invariant if next is some(at) { @has(at) }
    decreases if next is some(at) { @rank(at) + 1 } else { 0 }

    layer = @layers[name]
    if layer.entries.get(item) is some(entry) { return entry.figures }
    next = layer.parent
  }

  :removed
}

// Resolves a whole scenario.
pub fn Tree.cargo(self, name: Name) -> Cargo {
  require @has(name)
  claim every item: Item {
    match @resolved(name, item) {
      :carried(line) => result.get(item) == line
      :removed => not result.has(item)
    }
  }

  var nearest = Map<Item, Figures>(), next: read Name? = name
  while next is some(current) {
    invariant every item: Item {
      (nearest.get(item) else @beneath(next, item)) == @resolved(name, item)
    }

    layer = @layers[current]
    for item, entry in layer.entries {
      if not nearest.has(item) { nearest[item] = entry.figures }
    }

    next = layer.parent
  }

  var cargo = Map<Item, Line>()
  for item, figures in nearest {
    if figures is :carried(line) { cargo[item] = line }
  }

  cargo
}

// Whether this entry of `layer` says anything but what the layer would inherit without it.
pub fn Tree.differs_from_inherited(self, layer: Layer, item: Item, entry: Entry) -> Bool {
  require if layer.parent is some(parent) { @has(parent) }
  claim result == (entry.figures != @beneath(layer.parent, item))

  entry.figures != @find(layer.parent, item)
}

// Whether this entry of `layer` leaves it behind.
pub fn Tree.is_entry_behind(self, layer: Layer, item: Item, entry: Entry) -> Bool {
  require if layer.parent is some(parent) { @has(parent) }

  entry.kind is :held | :contested and @differs_from_inherited(layer, item, entry)
}

pub fn Tree.is_behind(self, name: Name) -> Bool {
  require @has(name)
  claim result == @counts_as_behind(name)

  layer = @layers[name]
  layer.entries.any((item, entry) => @is_entry_behind(layer, item, entry))
}

// The items for which a scenario has an entry of this kind that differs from what it inherits.
pub fn Tree.differing(self, name: Name, kind: Kind) -> List<Item> {
  require @has(name)
  claim every item: Item {
    result.has(item)
      == (@entry(name, item) is some(entry)
        and entry.kind == kind
        and entry.figures != @beneath(@layers[name].parent, item))
  }

  layer = @layers[name]
  layer.entries
    .filter((item, entry) => entry.kind == kind and @differs_from_inherited(layer, item, entry))
    .keys()
}

// The scenarios that lie directly on this one, in order of name.
pub fn Tree.children(self, name: Name) -> List<Name> {
  claim every child: Name {
    result.has(child) == (@layers.get(child) is some(layer) and layer.parent == name)
  }

  claim every j in 0..result.size {
    every i in 0..j { result[i] != result[j] }
  }

  var children = List<Name>()
  for child, layer in @layers {
    if layer.parent == name { children.push(child) }
  }

  children.sorted()
}

pub fn Tree.add(edit self, name: Name, take layer: Layer) {
  require not @has(name)
  require if layer.parent is some(parent) { @has(parent) }
  claim identical(@layers.get(name), old layer) and @shows(name, old self, old layer)
  claim @keeps_others(old self, name) and @has_other_layers_of(old self, name)

  spec was = self
  @ranks[name] = if layer.parent is some(parent) { (@ranks.get(parent) else 0) + 1 } else { 0 }
  @layers[name] = layer
  prove every other: Name {
    every item: Item {
      other == name or @resolved(other, item) == was.resolved(other, item)
    }
  } by {
    after_adding(was, self, name, other, item)
  }
}

// Makes a scenario resolve an item to `figures`. The layer keeps them only if they differ, and
// then as a planner's own.
pub fn Tree.put(edit self, name: Name, item: Item, figures: Figures) {
  require @has(name)
  claim @is_edit(old self, name, item, figures)

  spec was = self
  if figures == @find(@layers[name].parent, item) {
    @layers[name].entries.swap_remove(item)
  } else {
    @layers[name].entries[item] = Entry.own(figures)
  }

  proof below_a_change(was, self, name, @layers[name].parent, item)
}

// A new layer must lie on something further down, and any figure that it changes must be hidden
// from all the children.
pub spec fn Tree.can_replace(self, name: Name, layer: Layer) -> Bool {
  @layers.has(name)
    and (if layer.parent is some(parent) {
      @layers.has(parent) and @rank(parent) < @rank(name)
    } else {
      true
    })
    and every item: Item {
      @through(layer, item) == @resolved(name, item) or @is_covered(name, item)
    }
}

// Whether this is `was` with `layer` in the place of `name`'s, and no other figures changed.
pub spec fn Tree.is_replacement(self, was: Tree, name: Name, layer: Layer) -> Bool {
  @differs_only_in(was, name)
    and @layers.get(name) == layer
    and @keeps_others(was, name)
    and every item: Item { @resolved(name, item) == was.through(layer, item) }
}

pub fn Tree.replace(edit self, name: Name, take layer: Layer) {
  proved require @can_replace(name, layer)
  claim @is_replacement(old self, name, old layer)

  spec was = self
  @layers[name] = layer
  prove every other: Name {
    every item: Item {
      @resolved(other, item)
        == if other == name { was.through(@layers[name], item) } else { was.resolved(other, item) }
    }
  } by {
    after_replacing(was, self, name, other, item)
  }
}

// Removes a layer that nothing lies on.
pub fn Tree.erase(edit self, name: Name) {
  proved require every _, layer in @layers { layer.parent != name }
  claim not @has(name) and @keeps_others(old self, name)
  claim @differs_only_in(old self, name)

  spec was = self
  @layers.swap_remove(name)
  prove every other: Name {
    every item: Item {
      other == name or @resolved(other, item) == was.resolved(other, item)
    }
  } by {
    after_erasing(was, self, name, other, item)
  }
}
