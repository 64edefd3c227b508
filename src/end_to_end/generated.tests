// Generated runs of commands. Most are compared with the plain model in src/model.tests.
import server/scenarios { CommandResult, run_command }
import /src/main { behind_scenarios, contested_items, output, single_spaced, with_empty_machine }
import /src/model { Good, Model, Request, Row, Scenario, Side }

// A tree in which c lies on b, b on a, and a and d on base, so that most requests are valid.
const opening: List<Request> = [
  :set(:base, :diesel, 2, :bag),
  :set(:base, :lime, 1, :sack),
  :branch(:a, :base),
  :branch(:b, :a),
  :branch(:c, :b),
  :branch(:d, :base),
  :set(:a, :diesel, 1, :sack),
  :remove(:b, :lime),
]

// After the opening, this leaves a with a contested entry and a held one, each with an own entry of
// b's on top of it. Few generated runs would get that far by themselves.
const conflict: List<Request> = [
  :set(:b, :diesel, 2, :tote),
  :set(:d, :diesel, 0, :bag),
  :set(:d, :lime, 2, :sack),
  :adopt(:d, overwrite: false),
]

fn lead_in(has_conflict: Bool) -> List<Request> {
  if has_conflict { opening + conflict } else { opening }
}

type Requests = List<Request> where it.size <= 24
type FewRequests = List<Request> where it.size <= 8

fn run_request(request: Request) -> CommandResult {
  run_command(request.arguments(), input: request.input())
}

// Makes a new store and a new model, gives both the requests, and returns the model.
fn replay(requests: [Request]) -> Model {
  expect output("init") == ""
  var plain = Model.new()
  for request in requests {
    _ = run_request(request)
    plain = plain.after(request) else continue
  }

  plain
}

test "every command agrees with a plain model" (requests: Requests) with scenarios {
  with_empty_machine(() => {
    expect output("init") == ""
    var plain = Model.new()
    for request in lead_in(each(false, true)) + requests {
      ran = run_request(request)
      next = plain.after(request)
      expect ran.exit_code == if next is none { 1 } else { 0 }
      if next is some(changed) {
        if request is :adopt(_, _) | :update(_, _) | :delete(_) {
          (_, report) = ran.stdout.cut_text("\n\n")
          expect single_spaced(report else "") == plain.report(changed)
        }

        plain = changed
      }

      expect single_spaced(output("list")) == plain.list()
    }

    for name in plain.names() {
      expect single_spaced(output("show {name.name}")) == plain.show(name)
      expect single_spaced(output("diff {name.name}")) == plain.diff(name)
    }
  })
}

// The opening takes every name, so few generated copies would succeed. This one frees d for it.
test "a copy agrees with the model, and is behind only if a layer that it came from is" (
  requests: FewRequests,
  source: Scenario,
) with scenarios {
  with_empty_machine(() => {
    plain = replay(lead_in(each(false, true)) + requests + [Request.delete(:d)])
    behind = behind_scenarios()
    ran = run_command("copy {source.name} d")
    next = plain.after(:copy(source, :d))
    expect ran.exit_code == if next is none { 1 } else { 0 }
    copied = next else return
    expect single_spaced(output("list")) == copied.list()
    expect single_spaced(output("diff d")) == copied.diff(:d)

    wanted = output("show {source.name}")
    expect output("show d") == wanted
    if plain.stack(source).all(layer => not behind.has(layer.name)) {
      _ = output("adopt d")
      expect output("show base") == wanted
    }
  })
}

// Few generated edits leave out the weight of a held or contested item, so this gives each item of
// each scenario a quantity alone.
test "a quantity alone agrees with the model, whatever entry it meets" (
  requests: FewRequests,
  is_sheet: Bool,
) with scenarios {
  with_empty_machine(() => {
    var plain = replay(lead_in(true) + requests)
    for name in plain.names().reversed() {
      for good in Good.all {
        request: Request = if is_sheet {
          :load(name, [Row { good, count: 1, packing: none }])
        } else {
          :set(name, good, 1, none)
        }

        ran = run_request(request)
        expect ran.exit_code == if plain.after(request) is none { 1 } else { 0 }
        plain = plain.after(request) else continue
      }

      expect single_spaced(output("diff {name.name}")) == plain.diff(name)
    }
  })
}

// A good's line in what `show` prints, which is empty if the scenario doesn't ship it.
fn shown(name: Scenario, good: Good) -> Text {
  lines = single_spaced(run_command("show {name.name}").stdout).lines()
  lines.first_where(line => line.starts_with(good.name)) else ""
}

// This knows nothing of shields or holds, or of why an entry is contested. It only notes the
// figures that planners ask for, which go with a layer when that's copied or folded into another.
// Once `diff` has shown a choice as contested, it doesn't count until a planner settles it.
test "an adoption changes a figure only to one that a planner chose, and nobody contests" (
  requests: Requests,
) with scenarios {
  with_empty_machine(() => {
    expect output("init") == ""
    var parents = Map<Scenario, Scenario>(), chosen = Set<(Scenario, Good, Text)>()
    var contested = Set<(Scenario, Good)>()
    for request in lead_in(each(false, true))
        + requests
        + Scenario.all.map(name => Request.adopt(name, overwrite: false)) {
      receiver = if request is :adopt(name, _) { parents.get(name) } else { none }
      was = if receiver is some(name) { Good.all.map(good => shown(name, good)) } else { [] }
      if run_request(request).exit_code != 0 { continue }

      match request {
        :branch(name, from) => parents[name] = from
        :copy(source, name) => {
          parents[name] = :base
          var layer = source
          while parents.get(layer) is some(parent) {
            for (owner, good, line) in chosen.keys() {
              if owner == layer { chosen.add((name, good, line)) }
            }

            layer = parent
          }
        }
        :set(name, good, _, _) | :remove(name, good) =>
          _ = chosen.add((name, good, shown(name, good)))
        :load(name, rows) => for row in rows { chosen.add((name, row.good, shown(name, row.good))) }
        :reset(name, good) => chosen.retain(choice => (choice.0, choice.1) != (name, good))
        :adopt(name, overwrite) => {
          for at, good in Good.all {
            now = shown(parents[name], good)
            if now == was[at] { continue }
            expect overwrite or chosen.has((name, good, now))
            chosen.add((parents[name], good, now))
          }

          chosen.retain(choice => choice.0 != name)
        }
        :update(name, keep) => for good in Good.all {
          if keep == Side.own and contested.has((name, good)) {
            chosen.add((name, good, shown(name, good)))
          }
        }
        :delete(name) => {
          heirs = Scenario.all.filter(child => parents.get(child) == name)
          for heir in heirs { parents[heir] = parents[name] }
          for (owner, good, line) in chosen.keys() {
            if owner == name { chosen.extend(heirs.map(heir => (heir, good, line))) }
          }

          parents.swap_remove(name)
          chosen.retain(choice => choice.0 != name)
        }
      }

      if request is :adopt(_, _) | :update(_, _) | :delete(_) | :copy(_, _) {
        contested = Set()
        for name, _ in parents {
          items = contested_items(name.name)
          for good in Good.all {
            if items.has(good.name) { contested.add((name, good)) }
          }
        }

        chosen.retain(choice => not contested.has((choice.0, choice.1)))
      }
    }
  })
}
