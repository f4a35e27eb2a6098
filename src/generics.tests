import ./cases { examples, rulings }

// Returns the rulings on a function whose type parameters change.
fn change(was: Str, now: Str) -> Text {
  types = `type Name string; type a int; type b int`
  found = rulings("{types}; func F{was}() \{}", "{types}; func F{now}() \{}")
  found.join(", ").replace(" lib.F", "")
}

const tightened = "breaking constraint_tightened"
const loosened = "compatible constraint_loosened"

expect change("[T any]", `[Renamed interface{}]`) == ""
expect change("[T int | ~string | a | b]", "[T b | a | ~string | int]") == ""
expect change("[T int | bool]", `[T interface{ comparable; int | bool }]`) == ""
expect change("[T any]", "[T comparable]") == tightened
expect change("[T any]", "[T error]") == tightened
expect change("[T comparable]", "[T int | bool]") == tightened
expect change("[T ~int]", "[T int | a]") == tightened
expect change("[T int | bool]", "[T int | string]") == tightened
expect change("[T []int | int]", "[T comparable]") == tightened
expect change(`[T interface{ Less(T) }]`, `[T interface{ Less(*T) }]`) == tightened
expect change("[T ~int | bool]", `[T interface{ ~int | bool; error }]`) == tightened
expect change("[T comparable]", "[T any]") == loosened
expect change("[T error]", "[T any]") == loosened
expect change("[T Name | int]", "[T ~string | int]") == loosened
expect change("[T ~int]", "[T comparable]") == loosened
expect change("[T int]", "[T int | bool]") == "undecided unknown_inference"
expect change("[S ~[]E, E any]", "[S, E any]") == "undecided unknown_inference"
expect change(`[G interface{ Get() E }, E any]`, "[G, E any]") == "undecided unknown_inference"
expect change("[T Name | a]", `[T interface{ Name | a; error }]`) == "undecided unknown_constraint"
expect change("", "[T any]") == "breaking type_parameters_changed"
expect change("[K, V any]", "[K any]") == "breaking type_parameters_changed"
expect change("[K any]", "[K, V any]") == "undecided more_type_parameters"

test "type parameters are matched by position" {
  was = `func F[K, V any](K, V) {}`
  expect rulings(was, `func F[V, K any](V, K) {}`).is_empty()
  expect rulings(was, `func F[V, K any](K, V) {}`) == ["breaking parameters_changed lib.F"]
}

test "a generic type's members are compared in terms of its parameters" {
  was = `type L[T any] struct{ Next *L[T] }; func (L[T]) Get() T { panic(0) }`
  expect rulings(was, was.replace("T", "Item")).is_empty()
  expect rulings(was, was.replace("Get() T", "Get() *T")) == ["breaking results_changed lib.L.Get"]
  expect examples(was, was.replace("func (L", "func (*L"))
    == [`func _[T any](v lib.L[T]) { var _ interface{ Get() T } = v }`]
}

test "a type's parameters are never inferred, so a looser constraint is safe" {
  expect rulings(`type T[S ~[]E, E any] int`, `type T[S, E any] int`) == ["{loosened} lib.T"]
  expect rulings(`type T[E any] int`, `type T[E, F any] int`)
    == ["breaking type_parameters_changed lib.T"]
}

test "type arguments are followed, even through an alias that reorders them" {
  was = `type P[A, B any] struct{ First A }; var V P[int, bool]`
  expect rulings(was, was.replace("int, bool", "int, int")) == ["breaking type_changed lib.V"]
  expect rulings(
    was,
    `type p[B, A any] struct{ First A }; type P[A, B any] = p[B, A]; var V p[bool, int]`,
  ).is_empty()
}

test "a hidden constraint may be widened, but an exported one may not" {
  hidden = `type n interface{ int | int8 }; func F[T n](T) {}`
  expect rulings(hidden, hidden.replace("int8", "int8 | float32")) == ["{loosened} lib.F"]
  expect rulings(hidden, hidden.replace(" | int8", "")) == ["{tightened} lib.F"]

  exported = "type N {each("", "= ")}interface\{ int | int8 }"
  expect rulings(exported, exported.replace("int | int8", "int8 | int")).is_empty()
  expect rulings(exported, exported.replace("int8", "int8 | float32"))
    == ["breaking type_set_widened lib.N"]
  expect rulings(exported, exported.replace(" | int8", "")) == ["breaking type_set_narrowed lib.N"]
}

test "an ordinary interface can't become a constraint" {
  expect rulings(`type I any`, `type I comparable`) == ["breaking type_set_narrowed lib.I"]
}

test "the library's types have to keep meeting a sealed constraint" {
  library = `type kind interface{ kind() }; func F[T kind]() {}; type A int`
  expect rulings("{library}; func (A) kind()", library) == ["breaking implementer_lost lib.F"]
}

test "a type argument is put in wherever its parameter is written" {
  shape =
    each("[2]T", "chan<- T", "func(T) []T", "map[T]*T", `struct{ B T }`, `interface{ Get() T }`)
  generic = "type g[T comparable] struct\{ A {shape} }"
  written_out = "type S struct\{ A {shape.replace("T", "int")} }"
  expect rulings(written_out, "{generic}; type S g[int]").is_empty()
  expect rulings("{generic}; type S struct\{ g[int] }", "{generic}; type S struct\{ g[bool] }")
    == ["breaking type_changed lib.S.A"]
}

test "that goes for a union too" {
  was = `type n[E any] interface{ []E | *E }; func F[T n[int]](T) {}`
  expect rulings(was, `func F[T []int | *int](T) {}`).is_empty()
  expect rulings(was, was.replace("n[int]", "n[bool]")) == ["{tightened} lib.F"]
}

test "a sealed constraint may gain a method only if the library's types have it" {
  was = `type kind interface{ kind() }; func F[T kind]() {}; type A int; func (A) kind()`
  now = was.replace("kind() }", "kind(); N() }")
  expect rulings(was, now) == ["breaking implementer_lost lib.F"]
  expect rulings(was, "{now}; func (A) N()").all(line => line.starts_with("compatible"))
}

test "a constraint may list pointers to hidden types" {
  was = `
    type a struct{ X int }; type b struct{ Y int }
    type Node interface{ []a | []b }
    func F[T *a | *b](x T) {}
    `

  now = each(
    was,
    was.replace("(x T)", "(y T)"),
    was.replace("b ", "d ").replace("b]", "d]"),
    was.replace("*a | *b", "*b | *a").replace("[]a | []b", "[]b | []a"),
  )

  expect rulings(was, now).is_empty()
}
