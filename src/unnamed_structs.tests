import random
import ./cases { caller_errors, compiles, rulings }

test "a member that becomes ambiguous in an unnamed struct is breaking" {
  was = `type Log struct{}; type DB struct{}; func (DB) Close(); var Default struct{ Log; DB }`
  now = "{was}; func (Log) Close()"
  caller = `func _() { lib.Default.Close() }`
  expect (compiles(caller, was), compiles(caller, now)) == (true, false)
  expect rulings(was, now)
    == ["compatible added lib.Log.Close", "breaking method_removed lib.Default.Close"]
}

test "so is a field, in an alias or a result" {
  (code, name) =
    each((`type App = struct{ User; Team }`, "App"), (`func List() []struct{ User; Team }`, "List"))

  was = "type User struct\{ ID int }; type Team struct\{ x int }; {code}"
  expect rulings(was, was.replace("x int", "x, ID int"))
    == ["compatible added lib.Team.ID", "breaking field_removed lib.{name}.ID"]
}

// Each is a declaration with the struct as X, its name, and how a caller gets a value from it.
const routes: List<(Text, Text, Text)> = [
  ("var V X", "V", "lib.V"),
  ("type V = X", "V", "*new(lib.V)"),
  ("type V []X", "V", "(*new(lib.V))[0]"),
  ("func V() map[int]*X", "V", "*lib.V()[0]"),
  ("var V chan func() X", "V", "(<-lib.V)()"),
  (`var V struct{ In X }`, "V", "lib.V.In"),
  (`type V struct{ In X }`, "V.In", "new(lib.V).In"),
  ("type v int; func (v) Get() X; var V v", "v.Get", "lib.V.Get()"),
  (`type V interface{ Get() X }`, "V.Get", "lib.V(nil).Get()"),
  (`type g[T any] struct{ In T }; var V g[X]`, "V", "lib.V.In"),
  (`func V[T any]() (_ X) { return }`, "V", "lib.V[int]()"),
]

// A, B and C may each have a member M, and A and B may each embed C.
const member_kinds: List<Text> = [
  "}",
  "M int }",
  "M bool }",
  "}; func (T) M()",
  "}; func (*T) M()",
  "}; func (T) M() int",
]

const uses_of_m: List<Text> = [
  "v := V; _ = v.M",
  "v := V; var _ int = v.M",
  "v := V; var _ bool = v.M",
  "v := V; var _ func() = v.M",
  "v := V; var _ func() int = v.M",
  `var _ interface{ M() } = V`,
]

fn embedded_types(picks: [Int]) -> Text {
  var source = ""
  for at, name in ["A", "B", "C"] {
    inner = if name == "C" { "" } else { ["", "C; ", "*C; "][picks[3 + at] % 3] }
    source.add("type {name} struct\{ {inner}{member_kinds[picks[at]].replace("T", name)}\n")
  }

  source
}

test "wherever callers reach an unnamed struct, it's judged as a named one is" (seed: Int) {
  set_time_limit(120s)
  var rng = random.new(seed)
  for (route, name, value) in routes {
    picks = List.filled_by(5, _ => if rng.below(3) == 0 { 0 } else { rng.below(member_kinds.size) })
    var next = copy picks
    next[rng.below(next.size)] = rng.below(member_kinds.size)
    shape = ["struct\{ A; B }", "struct\{ *A; B }", "struct\{ A; *C }"][rng.below(3)]
    (was, now) = (embedded_types(picks), embedded_types(next))
    (before, after) = (was + route.replace("X", shape), now + route.replace("X", shape))
    breaks = rulings(before, after).filter(line => line.starts_with("breaking"))
    named = rulings("{was}type S {shape}", "{now}type S {shape}")
      .filter(line => line.starts_with("breaking"))

    // It has no finding that the named one lacks, and leaves out only what repeats another.
    expect (before, after, breaks.all(line => named.has(line.replace(name, "S"))))
      == (before, after, true)
    expect (before, after, Set.of(breaks.map(line => Text(line.cut_text(" lib.").0))))
      == (before, after, Set.of(named.map(line => Text(line.cut_text(" lib.").0))))

    callers = uses_of_m.map(use => "func _() \{ {use.replace("V", value)} }").join("\n")
    still_compile =
      Set.of(caller_errors(callers, before)).has_all(Set.of(caller_errors(callers, after)))
    expect (before, after, still_compile or breaks.any(line => line.ends_with(".M")))
      == (before, after, true)
  }
}

test "a shallower member may take the place of another, if it can stand in for it" {
  was = `
    type Log[T any] struct{}; type conn struct{}; func (conn) Close(); type DB struct{ conn }
    func Open[T any]() (_ struct{ Log[T]; DB }) { return }
    `

  (method, found) = each(
    ("(Log[T]) Close()", ""),
    ("(*Log[T]) Close()", "pointer_receiver"),
    ("(Log[T]) Close(T)", "parameters_changed"),
  )

  breaks: List<Text> = if found.is_empty() { [] } else { ["breaking {found} lib.Open.Close"] }
  expect rulings(was, "{was}\nfunc {method} \{}") == ["compatible added lib.Log.Close"] + breaks
}

test "a change to an embedded type isn't said again of the struct" {
  was = `type Log struct{ N int }; func (Log) Close(); type DB struct{}; var V struct{ *Log; DB }`
  expect rulings(was, was.replace("func (Log) Close();", ""))
    == ["breaking method_removed lib.Log.Close"]
  expect rulings(was, was.replace("N int", "N bool")) == ["breaking type_changed lib.Log.N"]
}

test "a struct that callers can't reach raises nothing" {
  code = each(
    "var v X",
    `type S struct{ in X }`,
    `var V struct{ in X }`,
    `type config struct{ In X }; func Use(*config)`,
    "type S int; func (S) get() X",
  )

  was = `type Log struct{}; type DB struct{}; func (DB) Close(); `
    + code.replace("X", `struct{ Log; DB }`)
  expect rulings(was, "{was}; func (Log) Close()") == ["compatible added lib.Log.Close"]
}
