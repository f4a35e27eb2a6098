import random
import ./cases { rulings }
import ./fixtures { describe }

// What a hidden type, X, may be. Y is another.
const bodies: List<Text> = [
  `struct{}`,
  `struct{ A int }`,
  `struct{ A bool }`,
  `struct{ A, B int }`,
  `struct{ a int }`,
  `struct{ a []int }`,
  `struct{ Next *Y }`,
  `struct{ A int }; func (X) M()`,
  `struct{ A int }; func (*X) M()`,
  "int",
  "[]Y",
]

const term_shapes: List<Text> = [
  "X",
  "*X",
  "[]X",
  "~[]X",
  "[2]*X",
  "chan X",
  "map[*X]Y",
  "func(X) Y",
  "func(*X)",
  "G[X]",
  "*G[*X]",
  `struct{ Next *X }`,
  `~struct{ Next *X }`,
  "~int",
  "string",
]

// Where a list of terms, U, may be written. N is a new name.
const sites: List<Text> = [
  `func N[T U](arg T) {}`,
  `type N interface{ U }`,
  `type N = interface{ U }`,
  `type N[T interface{ U }] struct{}`,
  `type lowerN interface{ U }; func N[T lowerN](arg T) {}`,
]

// Functions are compared in order of name, so these come before and after the constraints.
const makers: List<Text> = ["", "", "func Aa_() *X", "func Zz_() X"]

data Union { site: Text, terms: List<Text> }

const letters: List<Text> = ["a", "b", "c", "d"]

// The hidden types are qa to qd.
fn filled(shape: Str, x: Int, y: Int) -> Text {
  shape.replace("X", "q{letters[x]}").replace("Y", "q{letters[y]}")
}

fn pick(choices: [Text], edit rng: random.Rng) -> Text { choices[rng.below(choices.size)] }

fn source(types: Str, unions: [Union]) -> Text {
  var text = "type G[T any] struct\{ V T }\n{types}"
  for at, union in unions {
    text.add(
      "{union.site.replace("N", "List{letters[at]}").replace("U", union.terms.join(" | "))}\n"
    )
  }

  text
}

// With `are_distinct`, no two hidden types have the same body.
fn draw(edit rng: random.Rng, are_distinct: Bool) -> (Text, List<Union>) {
  var types = "", left = copy bodies
  for x in 0..4 {
    at = rng.below(if are_distinct { left.size } else { 2 })
    body = if are_distinct { left.remove(at) } else { bodies[at] }
    maker = pick(makers, edit rng).replace("_", letters[x])
    types.add(filled("type X {body}\n{maker}\n", x, rng.below(4)))
  }

  var unions = List<Union>()
  for _ in 0..2 {
    unions.push(Union { site: pick(sites, edit rng), terms: ["bool"] })
    usual_shape = pick(term_shapes, edit rng)
    for _ in 0..5 {
      shape = if rng.below(3) == 0 { pick(term_shapes, edit rng) } else { usual_shape }
      edit terms = unions[unions.size - 1].terms
      terms.push(filled(shape, rng.below(4), rng.below(4)))

      // Go refuses terms that overlap.
      if not describe(source(types, unions)).errors.is_empty() {
        _ = unions[unions.size - 1].terms.pop()
      }
    }
  }

  (types, unions)
}

fn renamed(text: Str, hidden: [Int]) -> Text {
  var result = text.replace("arg", "other")
  for x in hidden {
    result = result.replace("q{letters[x]}", "k{letters[3 - x]}")
  }

  result
}

test "whatever a constraint lists, renaming and reordering raise nothing" (seed: Int) {
  set_time_limit(120s)
  var rng = random.new(seed)
  for are_distinct in [true, false, true, false] {
    (types, unions) = draw(edit rng, are_distinct)
    var shuffled = copy unions
    for edit union in shuffled { rng.shuffle(edit union.terms) }
    (was, reordered) = (source(types, unions), source(types, shuffled))
    several = [0, 1, 2, 3].filter(_ => rng.below(3) > 0)

    // NOTES.md has the limit on types that only their names tell apart.
    both = renamed(reordered, if are_distinct { several } else { [rng.below(4)] })
    for now in [was, reordered, renamed(was, several), both] {
      expect (was, now, rulings(was, now)) == (was, now, List<Text>())
    }
  }
}

test "types that look alike are told apart by where else they're used" {
  maker = each("A", "Z")
  was = "type a struct\{}; type b struct\{}; func F[T *a | *b](T) \{}; func {maker}() *a"
  now = "type c struct\{}; type d struct\{}; func F[T *d | *c](T) \{}; func {maker}() *c"
  expect rulings(was, now).is_empty()
  expect rulings(was, now.replace("*d | *c", "*d")) != []
}

test "a listed type's own changes are still found, even if it's renamed" {
  was = `type a struct{ X int }; type b struct{ Y, Z int }; func F[T *a | *b](T) {}`
  now = was.replace("Y, Z", "Y").replace("*a | *b", each("*a | *b", "*b | *a"))
  expect rulings(was, now) == ["breaking field_removed lib.b.Z"]
  expect rulings(was, now.replace("b", "d")) == ["breaking field_removed lib.b.Z"]
}

test "a hidden type may join the list, but not leave it" {
  types = `type a struct{ X int }; type b struct{ Y int }; type c struct{ X int }; func New() *b`
  was = "{types}; func F[T *a | *b](T) \{}"
  expect rulings(was, was.replace("*a | *b", "*c | *a | *b"))
    == ["compatible constraint_loosened lib.F"]
  expect rulings(was, was.replace("*a | *b", "*a | *c")) == ["breaking constraint_tightened lib.F"]
}

test "a listed type may be merged into one that has its members" {
  types = `type a struct{ Q int }; type b struct{ W, X, Y, Z int }; type c struct{ X int }`
  was = "{types}; func F[T *a | *b | *c](T) \{}"
  expect rulings(was, was.replace(" | *c", ""))
    == ["W", "Y", "Z"].map(name => "compatible added lib.c.{name}")
      + ["compatible layout_changed lib.c"]
}
