// Tries the rulings against Go's type checker, on generated pairs of libraries. Go is only asked
// whether callers compile, so these tests share none of the program's reasoning.
import random
import ./cases { caller_errors, checked_findings }
import ./fixtures { describe }

// A library has one choice from each row.
const choices: List<List<Text>> = [
  [
    `type S struct{ A int }`,
    `type S struct{ A int; x []int }`,
    `type S struct{ A string }`,
    `type S struct{ inner }`,
    `type S struct{ *inner }`,
    `type S struct{ inner; U }`,
    `type S struct{ I }`,
    `type S = inner`,
    `type S = U`,
    `type S inner`,
    `type S int`,
  ],
  ["", "func (S) M()", "func (*S) M()", "func (S) M(arg int)", "func (S) M(); func (S) N()"],
  ["", "func (S) seal()", "func (*S) seal()"],
  [`type inner struct{ A int }`, `type inner struct{}`, `type inner struct{ A int; f func() }`],
  ["", "func (inner) M()", "func (*inner) M()", "func (inner) N()", "func (inner) seal()"],
  [`type U struct{ A int }`, `type U struct{ inner }`, `type U = inner`, `type U []S`],
  [
    `type I interface{ M() }`,
    `type I interface{}`,
    `type I interface{ M(); N() }`,
    `type I interface{ seal() }`,
    `type I interface{ M(); seal() }`,
    `type I interface{ j }`,
    `type I = j`,
    `type I = interface{ M() }`,
  ],
  [`type j interface{ M() }`, `type j interface{ M(); N() }`, `type j interface{ N(); seal() }`],
  [
    "func Get() S",
    "func Get() *S",
    "func Get() inner",
    "func Get() *inner",
    "func Get() U",
    "func Get() j",
    "func Get() I",
    "var Get func() S",
    "func Get() G[inner]",
  ],
  [
    "func Put(arg S)",
    "func Put(arg inner)",
    "func Put(arg *inner)",
    "func Put(arg I)",
    "func Put(arg j)",
    "func Put(arg ...S)",
    `func Put[T I](arg T) {}`,
    `func Put[T j](arg T) {}`,
    `func Put[T any](arg T) {}`,
    `func Put[T comparable](arg T) {}`,
    `func Put[T S | U](arg T) {}`,
  ],
  [
    `type G[T any] struct{ A T }`,
    `type G[T comparable] struct{ A T }`,
    `type G[T any] struct{ A *T }`,
    `type G[T any] struct{ A T; U }`,
  ],
]

const values: List<Text> = [
  "*new(lib.S)",
  "new(lib.S)",
  "*new(lib.U)",
  "*new(lib.I)",
  "lib.Get()",
  "*lib.Get()",
  "lib.Get().A",
  "*new(lib.G[int])",
  "*new(lib.G[[]int])",
  "onlyM(0)",
  "onlyN(0)",
  "embedsS\{}",
  "&embedsS\{}",
  "embedsU\{}",
]

// V stands for each of the values. None of these relies on what README.md lists as exceptions.
const uses_of_values: List<Text> = [
  "_ = V",
  "var _ int = (V).A",
  "(V).A = 1",
  "(V).M()",
  "v := V; v.M()",
  "(V).N()",
  "_ = V == V",
  "lib.Put(V)",
  "v := V; lib.Put(&v)",
  "var _ lib.I = V",
  "var _ lib.S = V",
  "var _ lib.U = V",
  "var _ interface\{ M() } = V",
  "v := V; v = lib.Get(); _ = v",
  "_ = len(V)",
]

const other_uses: List<Text> = [
  `_ = lib.S{A: 1}`,
  `_ = lib.U{}`,
  "_ = lib.S(1)",
  "lib.Get = nil",
  "_ = lib.Put",
  "var _ func(lib.S) = lib.Put",
  `switch any(0).(type) { case lib.S, lib.U: }`,
]

const caller_types = `
  type onlyM int; func (onlyM) M() {}
  type onlyN int; func (onlyN) N() {}
  type embedsS struct{ lib.S }; func (embedsS) M() {}
  type embedsU struct{ *lib.U }; func (embedsU) N() {}
  `

// Returns lines of Go. Each compiles against some libraries, and not against others.
fn callers() -> List<Text> {
  statements = values.flat_map(value => uses_of_values.map(use => use.replace("V", value)))
  (statements + other_uses).map(statement => "func _() \{ {statement} }")
    + caller_types.lines().map(line => Text(line))
}

fn library(picks: [u8]) -> Text {
  List.filled_by(choices.size, row => choices[row][Int(picks[row]) % choices[row].size]).join("\n")
}

// Returns the picks with one changed, unless the library would no longer compile.
fn changed(picks: [u8], row: u8, pick: u8) -> List<u8> {
  var next = copy picks
  next[Int(row) % choices.size] = pick
  if describe(library(next)).errors.is_empty() { next } else { copy picks }
}

fn grown(seed: Int, steps: Int) -> (List<u8>, random.Rng) {
  var rng = random.new(seed), picks = List.filled(choices.size, u8(0))
  for _ in 0..steps {
    picks = changed(picks, u8(rng.below(256)), u8(rng.below(256)))
  }

  (picks, rng)
}

// checked_findings also sees that each example compiles before, and not after.
fn check_release(before: Str, after: Str) {
  if checked_findings(before, after).any(finding => finding.ruling is not :compatible(_)) { return }

  lines = callers()
  were_broken = caller_errors(lines.join("\n"), before)

  broken = caller_errors(lines.join("\n"), after).filter(line => not were_broken.has(line))
  expect (before, after, broken.map(line => lines[line - 1])) == (before, after, List<Text>())
}

test "after an all-clear, every caller that compiled still does" (seed: Int) {
  set_time_limit(120s)
  var (picks, rng) = grown(seed, 20)
  for _ in 0..6 {
    next = changed(picks, u8(rng.below(256)), u8(rng.below(256)))
    check_release(library(picks), library(next))
    picks = next
  }
}

test "renaming parameters and hidden types, and moving everything, raises nothing" (seed: Int) {
  set_time_limit(120s)
  before = library(grown(seed, 20).0)
  renamed = before.replace("arg", "other").replace("inner", "private").replace("j", "k")
  var after = ""
  for at, line in renamed.lines().reversed() { after.add("\n-- file{at}.go\n{line}") }
  expect checked_findings(before, after).is_empty()
}
