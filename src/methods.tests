import ./cases { examples, rulings }
import ./fixtures { packages }
import ./judge { judge }

test "moving a method from a value receiver to a pointer receiver is breaking" {
  type = "type T {each(`struct{}`, "int", "[]int", "func()")}"
  by_value = "{type}; func (T) M(int) \{}"
  by_pointer = "{type}; func (*T) M(int) \{}"
  expect rulings(by_value, by_pointer) == ["breaking pointer_receiver lib.T.M"]
  expect examples(by_value, by_pointer) == [`func _(v lib.T) { var _ interface{ M(int) } = v }`]
  expect rulings(by_pointer, by_value) == ["compatible value_receiver lib.T.M"]
}

test "that holds however callers come by the method" {
  (setting, subject) = each(
    (`type T = t`, "lib.T.M"),
    (`type T struct{ t }`, "lib.T.M"),
    (`func New() *t`, "lib.t.M"),
    (`var V struct{ t }`, "lib.t.M"),
    (`type T interface{ Items() map[string]func() []t }`, "lib.t.M"),
    (`type G[P any] struct{ V P }; var V G[t]`, "lib.t.M"),
  )

  expect rulings("{setting}; type t int; func (t) M()", "{setting}; type t int; func (*t) M()")
    == ["breaking pointer_receiver {subject}"]
}

test "it holds even if the only way to a hidden type has changed too" {
  (was, now, first) = each(
    ("func F() (t, int)", "func F() (t, bool)", "breaking results_changed lib.F"),
    ("func F() t", "func F(int) *t", "breaking parameters_changed lib.F"),
    ("var F func() t", "func F() t", "breaking no_longer_variable lib.F"),
    (`type T struct{ A []t }`, `type T struct{ A [1]t }`, "breaking type_changed lib.T.A"),
    (
      `func F[A any](A) t { return 0 }`,
      `func F[A, B any](A) t { return 0 }`,
      "undecided more_type_parameters lib.F",
    ),
  )

  expect rulings("{was}; type t int; func (t) M()", "{now}; type t int; func (*t) M()")
    == [first, "breaking pointer_receiver lib.t.M"]
}

// Go reports no further errors about such a type, so it can't try the example.
test "it holds even if something else in the type fails to type-check" {
  type = `type T struct{ missing }`
  found = judge(packages("{type}; func (T) M()"), packages("{type}; func (*T) M()"), "amd64")
  expect found.any(finding => finding.ruling == :breaking(:pointer_receiver))
}

test "embedding a value in place of a pointer takes pointer methods from the value" {
  inner = `type t struct{}; func (*t) M()`
  expect rulings("{inner}; type T struct\{ *t }", "{inner}; type T struct\{ t }")
    == ["breaking pointer_receiver lib.T.M"]
}

test "methods that are removed, changed and added" {
  expect rulings(
    `type T int; func (T) A(); func (T) B(int); func (*T) C(x int); func (T) d()`,
    `type T int; func (T) B(uint); func (t *T) C(y int); func (T) E()`,
  )
    == [
      "breaking method_removed lib.T.A",
      "breaking parameters_changed lib.T.B",
      "compatible added lib.T.E",
    ]
}

test "a method may move into an embedded type, unless that makes it ambiguous" {
  was = `type T struct{ x int }; func (T) M()`
  inner = `type a struct{}; func (a) M(); type b interface{ M() }`
  expect rulings(was, "{inner}; type T struct\{ a }").is_empty()
  expect rulings(was, "{inner}; type T struct\{ a; b }") == ["breaking method_removed lib.T.M"]
}
