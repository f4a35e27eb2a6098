import ./fixtures { describe, own, type_of_v }

fn spelled(source: Str) -> Text {
  version = Version(describe(source))
  Scope { version, parameters: [] }.spell(type_of_v(version.api))
}

fn example_with_v(source: Str) -> Text? {
  version = Version(describe(source))
  Scope { version, parameters: [] }.example("_ = v", v: type_of_v(version.api))
}

test "a type is spelled as it's written in Go" {
  type = each(
    "map[string][]*[4]byte",
    "chan<- <-chan rune",
    "chan (<-chan error)",
    "func(int, ...[]any) (bool, error)",
    `struct{ A int "tag"; error }`,
    `interface{ error; Close() error }`,
  )

  expect spelled("var V {type}") == type
}

test "aliases are followed, with their type arguments" {
  expect spelled(`type Set[K comparable] = map[K]Flag; type Flag = bool; var V []Set[int]`)
    == "[]map[int]bool"
}

test "a type that callers know by an alias is spelled by it" {
  expect spelled(`type box[T any] struct{}; type Box[T any] = box[T]; var V box[int]`)
    == "lib.Box[int]"
  expect spelled(
    "import \"lib/internal/x\"; type T = x.U; var V x.U\n-- internal/x/x.go\ntype U int"
  ) == "lib.T"
}

test "there's an example only if callers can write its types" {
  expect example_with_v(`type T int; var V []T`) == `func _(v []lib.T) { _ = v }`
  expect example_with_v(each(`type t int; var V []t`, `var V struct{ a int }`, `var V missing`))
    is none
}

test "type parameters are spelled with their constraints" {
  version = Version(describe(`func F[S ~[]E, E comparable, _ any](S) {}`))
  scope = Scope { version, parameters: version.declaration(own("F")).type_parameters }
  expect scope.spell_parameters() == `[S interface{ ~[]E }, E comparable, T2 any]`
  expect scope.instantiated(own("F")) == "lib.F[S, E, T2]"
}

test "following an alias that's defined by itself comes to an end" {
  source = each(
    "type A = B; type B = A; var V A",
    "type A = []A; var V A",
    "type A = struct\{ next *A }; var V A",
    "type A[T any] = func(A[T]); var V A[int]",
    "type A = interface\{ M() A }; var V A",
    "type A[T any] = []T; var V A",
    "type A[T, U any] = map[*T]U; var V A[int]",
  )

  expect spelled(source).contains("?")
}
