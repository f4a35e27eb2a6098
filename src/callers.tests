// Tries the rulings against Go's type checker, on generated pairs of libraries. Go is only asked
// whether callers compile, so these tests share none of the program's reasoning.
import random
import ./cases { caller_errors, checked_findings, rulings }
import ./findings { Finding }
import ./fixtures { describe }

// A library has one choice from each row of these three: for its own package, for an internal one,
// and for one that it imports from its vendor folder.
const public_rows: List<List<Text>> = [
  [
    `type S struct{ A int }`,
    `type S struct{ A int; x []int }`,
    `type S struct{ A string }`,
    `type S struct{ inner }`,
    `type S struct{ *inner }`,
    `type S struct{ inner; U }`,
    `type S struct{ I }`,
    `type S = inner`,
    `type S = U`,
    `type S inner`,
    `type S int`,
    `type S = x.Hidden`,
    `type S struct{ x.Hidden }`,
    `type S struct{ *y.Foreign }`,
  ],
  ["", "func (S) M()", "func (*S) M()", "func (S) M(arg int)", "func (S) M(); func (S) N()"],
  ["", "func (S) seal()", "func (*S) seal()"],
  [`type inner struct{ A int }`, `type inner struct{}`, `type inner struct{ A int; f func() }`],
  ["", "func (inner) M()", "func (*inner) M()", "func (inner) N()", "func (inner) seal()"],
  [
    `type U struct{ A int }`,
    `type U struct{ inner }`,
    `type U = inner`,
    `type U []S`,
    `type U = struct{ inner }`,
    `type U y.Foreign`,
  ],
  ["", "func (U) mark()", "func (*U) mark()"],
  [
    `type I interface{ M() }`,
    `type I interface{}`,
    `type I interface{ M(); N() }`,
    `type I interface{ seal() }`,
    `type I interface{ M(); seal() }`,
    `type I interface{ j }`,
    `type I = j`,
    `type I = interface{ M() }`,
    `type I interface{ seal(); mark() }`,
    `type I interface{ N(); seal(); mark() }`,
    `type I interface{ y.Sealed }`,
    `type I interface{ y.Sealed; N() }`,
    `type I interface{ x.Doer }`,
    `type I = x.Doer`,
  ],
  [`type j interface{ M() }`, `type j interface{ M(); N() }`, `type j interface{ N(); seal() }`],
  [
    "func Get() S",
    "func Get() *S",
    "func Get() inner",
    "func Get() *inner",
    "func Get() U",
    "func Get() j",
    "func Get() I",
    "var Get func() S",
    "func Get() G[inner]",
    "func Get() x.Hidden",
    "func Get() y.Foreign",
  ],
  [
    "func Put(arg S)",
    "func Put(arg inner)",
    "func Put(arg *inner)",
    "func Put(arg I)",
    "func Put(arg j)",
    "func Put(arg ...S)",
    "func Put(arg x.Doer)",
    `func Put[T I](arg T) {}`,
    `func Put[T j](arg T) {}`,
    `func Put[T any](arg T) {}`,
    `func Put[T comparable](arg T) {}`,
    `func Put[T S | U](arg T) {}`,
  ],
  [
    `type G[T any] struct{ A T }`,
    `type G[T comparable] struct{ A T }`,
    `type G[T any] struct{ A *T }`,
    `type G[T any] struct{ A T; U }`,
  ],
  [
    "const C = 1",
    "const C = 1.0",
    "const C = 2",
    "const C int = 1",
    "const C S = 1",
    "const C = x.Limit",
    `const C = "a"`,
    `const C string = "a"`,
    `const C string = "b"`,
    "var C = 1",
  ],
]

const internal_rows: List<List<Text>> = [
  [`type Hidden struct{ A int }`, `type Hidden struct{}`, `type Hidden struct{ A int; z []int }`],
  ["", "func (Hidden) M()", "func (*Hidden) M()"],
  [`type Doer interface{ M() }`, `type Doer interface{ M(); N() }`, `type Doer interface{}`],
  ["const Limit = 1", "const Limit = 2", "const Limit int8 = 1"],
]

const vendored_rows: List<List<Text>> = [
  [`type Foreign struct{ A int }`, `type Foreign struct{ A bool }`],
  ["", "func (Foreign) M()", "func (*Foreign) M()"],
  [`type Sealed interface{ closed() }`],
]

const choices = public_rows + internal_rows + vendored_rows
const imports = `import ("lib/internal/x"; "dep/y"); var _ x.Hidden; var _ y.Foreign`

const values: List<Text> = [
  "*new(lib.S)",
  "new(lib.S)",
  "*new(lib.U)",
  "*new(lib.I)",
  "lib.Get()",
  "*lib.Get()",
  "lib.Get().A",
  "*new(lib.G[int])",
  "*new(lib.G[[]int])",
  "onlyM(0)",
  "onlyN(0)",
  "embedsS\{}",
  "&embedsS\{}",
  "embedsU\{}",
  "embedsSealed\{}",
]

// V stands for each of the values. None of these relies on what README.md lists as exceptions.
const uses_of_values: List<Text> = [
  "_ = V",
  "var _ int = (V).A",
  "(V).A = 1",
  "(V).M()",
  "v := V; v.M()",
  "(V).N()",
  "_ = V == V",
  "lib.Put(V)",
  "v := V; lib.Put(&v)",
  "var _ lib.I = V",
  "var _ lib.S = V",
  "var _ lib.U = V",
  "var _ interface\{ M() } = V",
  "v := V; v = lib.Get(); _ = v",
  "_ = len(V)",
]

const other_uses: List<Text> = [
  `_ = lib.S{A: 1}`,
  `_ = lib.U{}`,
  "_ = lib.S(1)",
  "lib.Get = nil",
  "_ = lib.Put",
  "var _ func(lib.S) = lib.Put",
  `switch any(0).(type) { case lib.S, lib.U: }`,
  `var _ lib.I = &embedsBoth{}`,
  "const _ = lib.C",
  "_ = &lib.C",
  `var _ [1]int = [lib.C]int{}`,
  "var _ float64 = lib.C",
  "var _ onlyM = lib.C",
  "v := lib.C; var _ int = v",
  "v := lib.C; var _ string = v",
  "v := lib.C; var _ lib.S = v",
  "type text string; var _ text = lib.C",
  `_ = map[string]int{"b": 0, lib.C: 1}`,
]

// In embedsBoth, U is too deep for any of its members to be ambiguous with one of S's.
const caller_types = `
  type onlyM int; func (onlyM) M() {}
  type onlyN int; func (onlyN) N() {}
  type embedsS struct{ lib.S }; func (embedsS) M() {}
  type embedsU struct{ *lib.U }; func (embedsU) N() {}
  type embedsBoth struct{ lib.S; embedsFar }; func (embedsBoth) M() {}
  type embedsFar struct{ embedsFarther }
  type embedsFarther struct{ embedsFarthest }
  type embedsFarthest struct{ lib.U }
  type embedsSealed struct{ y.Sealed }
  `

// Returns lines of Go. Each compiles against some libraries, and not against others.
fn callers() -> List<Text> {
  statements = values.flat_map(value => uses_of_values.map(use => use.replace("V", value)))
  (statements + other_uses).map(statement => "func _() \{ {statement} }")
    + caller_types.lines().map(line => Text(line))
}

fn chosen_lines(picks: [u8]) -> List<Text> {
  List.filled_by(choices.size, row => choices[row][Int(picks[row]) % choices[row].size])
}

// Returns the line of a fixture that starts a file in the package that has this row.
fn file_for(row: Int) -> Text {
  if row < public_rows.size { return "-- file{row}.go\n{imports}" }

  folder: Str = if row < public_rows.size + internal_rows.size { "internal/x" } else { "dep/y" }
  "-- {folder}/file{row}.go"
}

fn library(picks: [u8]) -> Text {
  var source = ""
  for row, line in chosen_lines(picks) {
    is_first = [0, public_rows.size, public_rows.size + internal_rows.size].has(row)
    source.add(if is_first { "\n{file_for(row)}\n{line}" } else { "\n{line}" })
  }

  source
}

// Returns the picks with one changed, unless the library would no longer compile.
fn changed(picks: [u8], row: u8, pick: u8) -> List<u8> {
  var next = copy picks
  next[Int(row) % choices.size] = pick
  if describe(library(next)).errors.is_empty() { next } else { copy picks }
}

fn grown(seed: Int, steps: Int) -> (List<u8>, random.Rng) {
  var rng = random.new(seed), picks = List.filled(choices.size, u8(0))
  for _ in 0..steps {
    picks = changed(picks, u8(rng.below(256)), u8(rng.below(256)))
  }

  (picks, rng)
}

const punctuation = ascii_set_where(c => c is not ('a'..='z' | 'A'..='Z'))

fn words(code: Str) -> List<Text> { code.split_in(punctuation).map(word => Text(word)) }

// Returns the names that a finding about this caller could have: those that it writes, the types
// that its functions mention, and whatever is an alias of one of those.
fn names_in_reach(caller: Str, library: Str) -> Set<Text> {
  var names = Set.of(words(caller)), size = 0
  while size < names.size {
    size = names.size
    for line in library.lines() + caller_types.lines() {
      found = words(line).filter(
        word => word.size > 0
          and word is not ("type" | "func" | "var" | "const" | "lib" | "x" | "y")
      )
      name = found.first() else continue
      is_alias = line.starts_with("type") and line.contains(" = ")
      is_followed = is_alias or name is "Get" | "Put" | "C" or name.starts_with("embeds")
      if is_followed and names.has(name) { names.extend(found) }
      if is_alias and found.size == 2 and names.has(found[1]) { names.add(name) }
    }
  }

  names
}

// A finding accounts for a caller only if it's about a name that the caller reaches, and about the
// member or the operation that the caller uses. So one finding can't hide the lack of another.
fn accounts_for(finding: Finding, caller: Str, reach: Set<Text>) -> Bool {
  names = finding.subject.split('.').list()
  if names.size < 2 or not reach.has(names[1]) { return false }

  written = words(caller)
  converts = written.has("Put") or caller.contains("var _ lib.") or caller.contains("v = ")
  uses_member = names.size == 2 or written.has(names[2])
  match finding.ruling {
    :compatible(_) => false
    :undecided(_) => true
    :breaking(:method_required | :implementer_lost | :embedding_falls_short) => converts
    :breaking(:not_comparable) => caller.contains("==") or written.has("Put")
    :breaking(:types_merged) => written.has("switch")
    :breaking(_) => uses_member or converts and names[2] is "M" | "N"
  }
}

// checked_findings also sees that each example compiles before, and not after.
fn check_release(before: Str, after: Str) {
  found = checked_findings(before, after)
  lines = callers()
  were_broken = Set.of(caller_errors(lines.join("\n"), before))
  broken = caller_errors(lines.join("\n"), after).filter(line => not were_broken.has(line))
  unreported = broken.map(line => lines[line - 1]).filter(caller => {
    reach = names_in_reach(caller, before)
    not found.any(finding => accounts_for(finding, caller, reach))
  })

  expect (before, after, unreported) == (before, after, List<Text>())
}

// In particular, every caller still compiles after an all-clear.
test "each caller that stops compiling is accounted for by a finding" (seed: Int) {
  set_time_limit(120s)
  var (picks, rng) = grown(seed, 30)
  for changes in [1, 1, 1, 1, 1, 1, 2, 3, 5] {
    var next = copy picks
    for _ in 0..changes { next = changed(next, u8(rng.below(256)), u8(rng.below(256))) }
    check_release(library(picks), library(next))
    picks = next
  }
}

test "renaming parameters and hidden types, and moving everything, raises nothing" (seed: Int) {
  set_time_limit(120s)
  picks = grown(seed, 30).0
  var after = ""
  for row, line in reverse chosen_lines(picks) { after.add("\n{file_for(row)}\n{line}") }

  // An embedded type's name is a field's name too. That matters if it's exported, or if the struct
  // has no name.
  before = library(picks)
  after = after.replace("arg", "other").replace("j", "k")
  if not before.contains("= struct\{ inner") { after = after.replace("inner", "private") }
  if not before.contains("\{ x.Hidden") { after = after.replace("Hidden", "Concealed") }
  expect checked_findings(before, after).is_empty()
}

// The callers don't import a skipped package, and nor may the examples.
test "each caller is still accounted for if the internal package is a skipped one" (seed: Int) {
  set_time_limit(120s)
  var (picks, rng) = grown(seed, 30)
  for changes in [0, 0, 1, 3] {
    row = public_rows.size + rng.below(internal_rows.size)
    var next = changed(picks, u8(row), u8(rng.below(256)))
    for _ in 0..changes { next = changed(next, u8(rng.below(256)), u8(rng.below(256))) }

    (before, after) = (library(picks), library(next))
    (was, now) = (before.replace("internal/", "exp/"), after.replace("internal/", "exp/"))
    check_release(was, now)
    expect rulings(was, now) == rulings(before, after)
    picks = next
  }
}
