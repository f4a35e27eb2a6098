// Tries the rulings against Go's type checker, on generated pairs of libraries. Go is only asked
// whether callers compile, so these tests share none of the program's reasoning.
import random
import ./cases { caller_errors, checked_findings }
import ./findings { Finding }
import ./fixtures { describe }

// A library has one choice from each row.
const choices: List<List<Text>> = [
  [
    `type S struct{ A int }`,
    `type S struct{ A int; x []int }`,
    `type S struct{ A string }`,
    `type S struct{ inner }`,
    `type S struct{ *inner }`,
    `type S struct{ inner; U }`,
    `type S struct{ I }`,
    `type S = inner`,
    `type S = U`,
    `type S inner`,
    `type S int`,
  ],
  ["", "func (S) M()", "func (*S) M()", "func (S) M(arg int)", "func (S) M(); func (S) N()"],
  ["", "func (S) seal()", "func (*S) seal()"],
  [`type inner struct{ A int }`, `type inner struct{}`, `type inner struct{ A int; f func() }`],
  ["", "func (inner) M()", "func (*inner) M()", "func (inner) N()", "func (inner) seal()"],
  [`type U struct{ A int }`, `type U struct{ inner }`, `type U = inner`, `type U []S`],
  [
    `type I interface{ M() }`,
    `type I interface{}`,
    `type I interface{ M(); N() }`,
    `type I interface{ seal() }`,
    `type I interface{ M(); seal() }`,
    `type I interface{ j }`,
    `type I = j`,
    `type I = interface{ M() }`,
  ],
  [`type j interface{ M() }`, `type j interface{ M(); N() }`, `type j interface{ N(); seal() }`],
  [
    "func Get() S",
    "func Get() *S",
    "func Get() inner",
    "func Get() *inner",
    "func Get() U",
    "func Get() j",
    "func Get() I",
    "var Get func() S",
    "func Get() G[inner]",
  ],
  [
    "func Put(arg S)",
    "func Put(arg inner)",
    "func Put(arg *inner)",
    "func Put(arg I)",
    "func Put(arg j)",
    "func Put(arg ...S)",
    `func Put[T I](arg T) {}`,
    `func Put[T j](arg T) {}`,
    `func Put[T any](arg T) {}`,
    `func Put[T comparable](arg T) {}`,
    `func Put[T S | U](arg T) {}`,
  ],
  [
    `type G[T any] struct{ A T }`,
    `type G[T comparable] struct{ A T }`,
    `type G[T any] struct{ A *T }`,
    `type G[T any] struct{ A T; U }`,
  ],
]

const values: List<Text> = [
  "*new(lib.S)",
  "new(lib.S)",
  "*new(lib.U)",
  "*new(lib.I)",
  "lib.Get()",
  "*lib.Get()",
  "lib.Get().A",
  "*new(lib.G[int])",
  "*new(lib.G[[]int])",
  "onlyM(0)",
  "onlyN(0)",
  "embedsS\{}",
  "&embedsS\{}",
  "embedsU\{}",
]

// V stands for each of the values. None of these relies on what README.md lists as exceptions.
const uses_of_values: List<Text> = [
  "_ = V",
  "var _ int = (V).A",
  "(V).A = 1",
  "(V).M()",
  "v := V; v.M()",
  "(V).N()",
  "_ = V == V",
  "lib.Put(V)",
  "v := V; lib.Put(&v)",
  "var _ lib.I = V",
  "var _ lib.S = V",
  "var _ lib.U = V",
  "var _ interface\{ M() } = V",
  "v := V; v = lib.Get(); _ = v",
  "_ = len(V)",
]

const other_uses: List<Text> = [
  `_ = lib.S{A: 1}`,
  `_ = lib.U{}`,
  "_ = lib.S(1)",
  "lib.Get = nil",
  "_ = lib.Put",
  "var _ func(lib.S) = lib.Put",
  `switch any(0).(type) { case lib.S, lib.U: }`,
]

const caller_types = `
  type onlyM int; func (onlyM) M() {}
  type onlyN int; func (onlyN) N() {}
  type embedsS struct{ lib.S }; func (embedsS) M() {}
  type embedsU struct{ *lib.U }; func (embedsU) N() {}
  `

// Returns lines of Go. Each compiles against some libraries, and not against others.
fn callers() -> List<Text> {
  statements = values.flat_map(value => uses_of_values.map(use => use.replace("V", value)))
  (statements + other_uses).map(statement => "func _() \{ {statement} }")
    + caller_types.lines().map(line => Text(line))
}

fn library(picks: [u8]) -> Text {
  List.filled_by(choices.size, row => choices[row][Int(picks[row]) % choices[row].size]).join("\n")
}

// Returns the picks with one changed, unless the library would no longer compile.
fn changed(picks: [u8], row: u8, pick: u8) -> List<u8> {
  var next = copy picks
  next[Int(row) % choices.size] = pick
  if describe(library(next)).errors.is_empty() { next } else { copy picks }
}

fn grown(seed: Int, steps: Int) -> (List<u8>, random.Rng) {
  var rng = random.new(seed), picks = List.filled(choices.size, u8(0))
  for _ in 0..steps {
    picks = changed(picks, u8(rng.below(256)), u8(rng.below(256)))
  }

  (picks, rng)
}

const punctuation = ascii_set_where(c => c is not ('a'..='z' | 'A'..='Z'))

fn words(code: Str) -> List<Text> { code.split_in(punctuation).map(word => Text(word)) }

// Returns the names that a finding about this caller could have: those that it writes, the types
// that its functions mention, and whatever is an alias of one of those.
fn names_in_reach(caller: Str, library: Str) -> Set<Text> {
  var names = Set.of(words(caller)), size = 0
  while size < names.size {
    size = names.size
    for line in library.lines() + caller_types.lines() {
      found =
        words(line).filter(word => word.size > 0 and word is not ("type" | "func" | "var" | "lib"))
      name = found.first() else continue
      is_alias = line.starts_with("type") and line.contains(" = ")
      is_followed = is_alias or name is "Get" | "Put" or name.starts_with("embeds")
      if is_followed and names.has(name) { names.extend(found) }
      if is_alias and found.size == 2 and names.has(found[1]) { names.add(name) }
    }
  }

  names
}

// A finding accounts for a caller only if it's about a name that the caller reaches, and about the
// member or the operation that the caller uses. So one finding can't hide the lack of another.
fn accounts_for(finding: Finding, caller: Str, reach: Set<Text>) -> Bool {
  names = finding.subject.split('.').list()
  if names.size < 2 or not reach.has(names[1]) { return false }

  written = words(caller)
  converts = written.has("Put") or caller.contains("var _ lib.") or caller.contains("v = ")
  uses_member = names.size == 2 or written.has(names[2])
  match finding.ruling {
    :compatible(_) => false
    :undecided(_) => true
    :breaking(:method_required | :implementer_lost | :embedding_falls_short) => converts
    :breaking(:not_comparable) => caller.contains("==") or written.has("Put")
    :breaking(:types_merged) => written.has("switch")
    :breaking(_) => uses_member or converts and names[2] is "M" | "N"
  }
}

// checked_findings also sees that each example compiles before, and not after.
fn check_release(before: Str, after: Str) {
  found = checked_findings(before, after)
  lines = callers()
  were_broken = Set.of(caller_errors(lines.join("\n"), before))
  broken = caller_errors(lines.join("\n"), after).filter(line => not were_broken.has(line))
  unreported = broken.map(line => lines[line - 1]).filter(caller => {
    reach = names_in_reach(caller, before)
    not found.any(finding => accounts_for(finding, caller, reach))
  })

  expect (before, after, unreported) == (before, after, List<Text>())
}

// In particular, every caller still compiles after an all-clear.
test "each caller that stops compiling is accounted for by a finding" (seed: Int) {
  set_time_limit(120s)
  var (picks, rng) = grown(seed, 20)
  for changes in [1, 1, 1, 1, 1, 1, 2, 3, 5] {
    var next = copy picks
    for _ in 0..changes { next = changed(next, u8(rng.below(256)), u8(rng.below(256))) }
    check_release(library(picks), library(next))
    picks = next
  }
}

test "renaming parameters and hidden types, and moving everything, raises nothing" (seed: Int) {
  set_time_limit(120s)
  before = library(grown(seed, 20).0)
  renamed = before.replace("arg", "other").replace("inner", "private").replace("j", "k")
  var after = ""
  for at, line in renamed.lines().reversed() { after.add("\n-- file{at}.go\n{line}") }
  expect checked_findings(before, after).is_empty()
}
