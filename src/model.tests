// A plain model of the whole tool, written from README.md and NOTES.md. It shares no code with the
// program, and takes a job in one go: it notes every scenario's cargo, and works the layers out
// again.

// There are few names and values, so that commands often meet, and entries often agree.
pub type Scenario = base | a | b | c | d
pub type Good = diesel | lime | salt
pub type Count = Int where 0 <= it <= 2

pub table Packing | kg: Str    | grams: Int {
  bag             | "0.250"    | 250
  sack            | "0.500"    | 500
  tote            | "1000.001" | 1_000_001
}

// `count` is none for a removal.
pub data Row { good: Good, count: Count?, packing: Packing? }
pub type Rows = List<Row> where it.size <= 3

pub type Side = own | parent

pub type Request =
  | branch(Scenario, from: Scenario)
  | copy(Scenario, new: Scenario)
  | set(Scenario, Good, Count, Packing?)
  | remove(Scenario, Good)
  | reset(Scenario, Good)
  | load(Scenario, Rows)
  | adopt(Scenario, overwrite: Bool)
  | update(Scenario, keep: Side?)
  | delete(Scenario)

pub fn Request.arguments(self) -> Text {
  match self {
    :branch(name, from) => "branch {name.name} --from {from.name}"
    :copy(source, name) => "copy {source.name} {name.name}"
    :set(name, good, count, some(packing)) =>
      "set {name.name} {good.name} {count} --kg {packing.kg}"
    :set(name, good, count, none) => "set {name.name} {good.name} {count}"
    :remove(name, good) => "remove {name.name} {good.name}"
    :reset(name, good) => "reset {name.name} {good.name}"
    :load(name, _) => "load {name.name} -"
    :adopt(name, false) => "adopt {name.name}"
    :adopt(name, true) => "adopt {name.name} --overwrite"
    :update(name, none) => "update {name.name}"
    :update(name, some(side)) => "update {name.name} --keep {side.name}"
    :delete(name) => "delete {name.name}"
  }
}

pub fn Request.input(self) -> Text {
  :load(_, rows) = self else return ""
  var sheet = "item,quantity,unit_kg\n"
  for row in rows {
    count = if row.count is some(count) { "{count}" } else { "removed" }
    sheet.add("{row.good.name},{count},{row.packing?.kg else ""}\n")
  }

  sheet
}

type Figures = absent | shipped(Count, Packing)

type Mark = own | held | contested

// `marks` says nothing about a good that has no entry.
data Sheet {
  parent: Scenario?,
  entries: Map<Good, Figures> = Map(),
  marks: Map<Good, Mark> = Map(),
}

pub type Model { sheets: Map<Scenario, Sheet> }

pub fn Model.new() -> Model {
  Model { sheets: Map.of_pairs([(:base, Sheet { parent: none })]) }
}

fn Model.figures(self, scenario: Scenario?, good: Good) -> Figures {
  name = scenario else return :absent
  @sheets[name].entries.get(good) else @figures(@sheets[name].parent, good)
}

fn Model.children(self, parent: Scenario) -> List<Scenario> {
  Scenario.all.filter(name => @sheets.get(name)?.parent == parent)
}

fn Model.mark(self, name: Scenario, good: Good) -> Mark? {
  if @sheets[name].entries.has(good) { @sheets[name].marks[good] } else { none }
}

fn Model.is_marked(self, name: Scenario, good: Good) -> Bool {
  @mark(name, good) is some(:held | :contested)
}

fn Model.differs(self, name: Scenario, good: Good) -> Bool {
  @figures(name, good) != @figures(@sheets[name].parent, good)
}

fn Model.is_behind(self, name: Scenario) -> Bool {
  Good.all.any(good => @is_marked(name, good) and @differs(name, good))
}

// A scenario, and then those beneath it.
pub fn Model.stack(self, scenario: Scenario?) -> List<Scenario> {
  name = scenario else return []
  [name] + @stack(@sheets[name].parent)
}

fn Model.write(edit self, name: Scenario, good: Good, figures: Figures, mark: Mark = :own) {
  @sheets[name].entries.swap_remove(good)
  if @figures(name, good) != figures { @sheets[name].entries[good] = figures }
  @sheets[name].marks[good] = mark
}

fn Model.set(edit self, name: Scenario, good: Good, count: Count, packing: Packing?) -> Bool {
  kept: Packing? = if @figures(name, good) is :shipped(_, had) { had } else { none }
  if packing is none and @is_marked(name, good) {
    if @figures(@sheets[name].parent, good) is :shipped(_, theirs) and kept != theirs {
      return false
    }
  }

  @write(name, good, :shipped(count, packing else kept else return false))
  true
}

// Gives `name` the cargo that `source` has in `was`.
fn Model.copy_cargo(
  edit self,
  name: Scenario,
  was: Model,
  source: Scenario,
  mark: fn(Good) -> Mark,
) {
  for good in Good.all { @write(name, good, was.figures(source, good), mark(good)) }
}

// Gives the children of `name` their cargo from `was` again, now that its own has changed.
fn Model.keep_children(edit self, name: Scenario, was: Model) {
  changed = Good.all.filter(good => @figures(name, good) != was.figures(name, good))
  for child in was.children(name) {
    // An entry that agrees with the new figures isn't kept, whatever its mark.
    @copy_cargo(child, was, child, good => match was.mark(child, good) {
      none => :held
      some(:own) if changed.has(good) => :contested
      some(mark) => mark
    })
  }
}

// Returns the model after a request, or none if that's refused.
pub fn Model.after(self, request: Request) -> Model? {
  var next = copy self
  match request {
    :branch(name, from) => {
      if @sheets.has(name) or not @sheets.has(from) { return none }
      next.sheets[name] = Sheet { parent: from }
    }
    :copy(source, name) => {
      if @sheets.has(name) or not @sheets.has(source) { return none }
      next.sheets[name] = Sheet { parent: Scenario.base }
      stack = @stack(source)
      next.copy_cargo(name, self, source, good => {
        if not stack.any(layer => @is_marked(layer, good) and @differs(layer, good)) { return :own }
        if stack.filter_map(layer => @mark(layer, good))[0] is :held { :held } else { :contested }
      })
    }
    :set(name, good, count, packing) => {
      if not @sheets.has(name) or not next.set(name, good, count, packing) { return none }
    }
    :remove(name, good) => {
      if not @sheets.has(name) or @figures(name, good) is :absent { return none }
      next.write(name, good, :absent)
    }
    :reset(name, good) => {
      parent = try @sheets.get(name)?.parent
      had = next.sheets[name].entries.swap_remove(good)
      if had is none and @figures(parent, good) is :absent { return none }
    }
    :load(name, rows) => {
      if not @sheets.has(name) or Set.of(rows.map(row => row.good)).size < rows.size { return none }
      for row in rows {
        match row.count {
          some(count) => if not next.set(name, row.good, count, row.packing) { return none }
          none => {
            shippers: List<Scenario?> = [name, @sheets[name].parent]
            if shippers.all(shipper => @figures(shipper, row.good) is :absent) { return none }
            next.write(name, row.good, :absent)
          }
        }
      }
    }
    :adopt(name, overwrite) => {
      parent = try @sheets.get(name)?.parent
      if @is_behind(name) and not overwrite { return none }

      next.copy_cargo(parent, self, name, good => {
        if @figures(parent, good) == @figures(name, good) { return @mark(parent, good) else :own }
        if @is_marked(parent, good) { :contested } else { :own }
      })

      next.keep_children(parent, self)
    }
    :update(name, keep) => {
      parent = try @sheets.get(name)?.parent
      for good in Good.all {
        follows = match (@mark(name, good), keep) {
          (some(:own), _) | (some(:contested), some(:own)) => false
          (some(:contested), none) if @differs(name, good) => return none
          else => true
        }

        next.write(name, good, @figures(if follows { parent } else { name }, good))
      }

      next.keep_children(name, self)
    }
    :delete(name) => {
      parent = try @sheets.get(name)?.parent
      next.sheets.swap_remove(name)
      for child in @children(name) {
        next.sheets[child].parent = parent
        next.copy_cargo(child, self, child, good => {
          if @mark(child, good) == Mark.own and @is_marked(name, good) { return :contested }
          @mark(child, good) else @mark(name, good) else :own
        })
      }
    }
  }

  next
}

// The rest is what the commands print, with one space between columns.

pub fn Model.names(self, from: Scenario = :base) -> List<Scenario> {
  var names: List<Scenario> = [from]
  for child in @children(from) { names.append(@names(child)) }
  names
}

fn kg(grams: Int) -> Text { "{grams / 1000}.{(grams % 1000).zero_pad(3)}" }

fn Figures.words(self) -> Text {
  if self is :shipped(count, packing) { "{count} x {packing.kg} kg" } else { "none" }
}

fn Model.cargo(self, name: Scenario) -> List<Figures> {
  Good.all.map(good => if @sheets.has(name) { @figures(name, good) } else { Figures.absent })
}

fn Model.weight(self, name: Scenario) -> Text {
  kg(@cargo(name)
    .sum(line => if line is :shipped(count, packing) { count * packing.grams } else { 0 }))
}

pub fn Model.show(self, name: Scenario) -> Text {
  var text = "item quantity unit kg kg\n"
  for good in Good.all {
    :shipped(count, packing) = @figures(name, good) else continue
    text.add("{good.name} {count} {packing.kg} {kg(count * packing.grams)}\n")
  }

  "{text}total weight {@weight(name)}\n"
}

pub fn Model.diff(self, name: Scenario) -> Text {
  var text = "item inherited here\n"
  for good in Good.all {
    here = @sheets[name].entries.get(good) else continue
    text.add("{good.name} {@figures(@sheets[name].parent, good).words()} {here.words()}")
    text.add(if @is_marked(name, good) { " {@sheets[name].marks[good].name}\n" } else { "\n" })
  }

  text
}

pub fn Model.list(self) -> Text {
  var text = "scenario parent entries items total kg\n"
  for name in @names() {
    sheet = @sheets[name]
    items = @cargo(name).count(line => line is not :absent)
    text.add(
      "{name.name} {sheet.parent?.name else "-"} {sheet.entries.size} {items} {@weight(name)}"
    )
    text.add(if @is_behind(name) { " behind\n" } else { "\n" })
  }

  text
}

// A job's report, without the steps at its top.
pub fn Model.report(self, next: Model) -> Text {
  var items = "", summary = "scenario kg before kg after figures\n"
  for name in @names() {
    (was, now) = (@cargo(name), next.cargo(name))
    items.add("{name.name} before after\n")
    for at, good in Good.all {
      if was[at] is :absent and now[at] is :absent { continue }
      items.add("{good.name} {was[at].words()} {now[at].words()}\n")
    }

    items.add("\n")
    verdict = if was == now { "unchanged" } else { "changed" }
    ending = if next.sheets.has(name) { "{next.weight(name)} {verdict}" } else { "- deleted" }
    summary.add("{name.name} {@weight(name)} {ending}\n")
  }

  items + summary
}
