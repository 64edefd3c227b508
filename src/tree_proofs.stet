// Why a change to one layer leaves the other scenarios alone. Each lemma is an induction down a
// scenario's parents.
part of tree

proof fn after_replacing(was: Tree, now: Tree, changed: Name, name: Name, item: Item) {
  require now.differs_only_in(was, changed) and now.layers.has(changed)
  require was.through(now.layers[changed], item) == was.resolved(changed, item)
    or was.is_covered(changed, item)
  claim now.resolved(name, item)
    == if name == changed {
      was.through(now.layers[changed], item)
    } else {
      was.resolved(name, item)
    }

  decreases now.rank(name)

  if now.layers.get(name) is some(layer) and layer.parent is some(parent) {
    after_replacing(was, now, changed, parent, item)
  }
}

proof fn after_adding(was: Tree, now: Tree, added: Name, name: Name, item: Item) {
  require now.has_other_layers_of(was, added) and not was.layers.has(added)
  claim name == added or now.resolved(name, item) == was.resolved(name, item)
  decreases was.rank(name)

  if was.layers.get(name) is some(layer) and layer.parent is some(parent) {
    after_adding(was, now, added, parent, item)
  }
}

proof fn after_erasing(was: Tree, now: Tree, erased: Name, name: Name, item: Item) {
  require now.differs_only_in(was, erased) and not now.layers.has(erased)
  claim name == erased or now.resolved(name, item) == was.resolved(name, item)
  decreases now.rank(name)

  if now.layers.get(name) is some(layer) and layer.parent is some(parent) {
    after_erasing(was, now, erased, parent, item)
  }
}

proof fn below_a_change(was: Tree, now: Tree, changed: Name, top: Name?, item: Item) {
  require now.differs_only_in(was, changed)
  require if top is some(name) { now.rank(name) < now.rank(changed) }
  claim now.beneath(top, item) == was.beneath(top, item)
  decreases if top is some(name) { now.rank(name) + 1 } else { 0 }

  if top is some(name) and now.layers.get(name) is some(layer) {
    below_a_change(was, now, changed, layer.parent, item)
  }
}
