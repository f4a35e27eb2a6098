import ./cases { compiles, examples, rulings }

const shape = `type Shape interface{ Area() int; shape() }`
const larger = `type Shape interface{ Area() int; Sides() int; shape() }`
const square = `type Square struct{}; func (Square) Area() int; func (Square) shape()`

test "a method may be added to a sealed interface if the library's types keep up" {
  expect rulings(shape, larger) == ["compatible added_to_sealed lib.Shape.Sides"]
  expect rulings("{shape}; {square}", "{larger}; {square}; func (Square) Sides() int")
    == ["compatible added lib.Square.Sides", "compatible added_to_sealed lib.Shape.Sides"]
}

test "a type that doesn't keep up no longer implements it" {
  was = "{shape}; {square}"
  now = each(
    "{larger}; {square}",
    was.replace("func (Square) shape()", ""),
    was.replace("func (Square) shape()", "func (*Square) shape()"),
    was.replace("func (Square) shape()", "func (Square) shape(int)"),
    was.replace("shape() }", "shape(); other() }"),
  )

  expect rulings(was, now) == ["breaking implementer_lost lib.Shape"]
  expect examples(was, now) == [`func _(v lib.Square) { var _ lib.Shape = v }`]
}

test "unexported methods may change, if they change everywhere" {
  was = "{shape}; {square}"
  expect rulings(was, was.replace("shape()", "isShape(int)")).is_empty()
  expect rulings(was, was.replace("; shape() }", " }")).is_empty()
}

test "outsiders can implement a sealed interface by embedding a type that has the seal" {
  base = each(
    `type Base struct{}; func (Base) shape()`,
    `type Base struct{}; func (*Base) shape()`,
    `type Base interface{ shape() }`,
  )

  expect rulings("{shape}; {base}", "{larger}; {base}")
    == ["breaking embedding_falls_short lib.Shape"]
  expect examples("{shape}; {base}", "{larger}; {base}").size == 1
}

// Has Go confirm that `outsider` is an I in the old version, and isn't in the new.
fn expect_caught_out(outsider: Str, was: Str, now: Str) {
  code = "type mine interface\{ M() }; var _ lib.I = struct\{ {outsider}; mine }\{}"
  expect (compiles(code, was), compiles(code, now)) == (true, false)
}

test "outsiders can embed a different type for each unexported method" {
  bases = `type A struct{}; func (A) a(); type B struct{}; func (*B) b()`
  was = "type I interface\{ M(); a(); b() }; {bases}"
  now = was.replace("M();", "M(); N();")
  expect_caught_out("lib.A; *lib.B", was, now)
  expect rulings(was, now) == ["breaking method_required lib.I.N"]
  expect rulings(was, "{now}; func (A) N()")
    == ["compatible added lib.A.N", "compatible added_to_sealed lib.I.N"]

  unsealed = was.replace("func (A) a(); ", "")
  expect_caught_out("lib.A; *lib.B", was, unsealed)
  expect rulings(was, unsealed) == ["breaking embedding_falls_short lib.I"]
  expect rulings(unsealed, unsealed.replace("M();", "M(); N();"))
    == ["compatible added_to_sealed lib.I.N"]
}

test "outsiders can embed an alias of a type that has no other name" {
  base = each(
    `type B = interface{ seal() }`,
    `type B = *b; type b struct{}; func (*b) seal()`,
    `type B = b[int]; type b[T any] struct{}; func (b[T]) seal() {}`,
    `type B = struct{ b }; type b int; func (b) seal()`,
  )

  was = "type I interface\{ M(); seal() }; {base}"
  now = was.replace("M();", "M(); N();")
  expect_caught_out("lib.B", was, now)
  expect rulings(was, now) == ["breaking embedding_falls_short lib.I"]
  expect rulings(was, was).is_empty()
}

test "an unnamed interface can stop implementing a sealed one" {
  was = `type I interface{ seal() }; func Get() interface{ seal() }`
  now = `type I interface{ seal(); N() }; func Get() interface{ seal() }`
  code = "var _ lib.I = lib.Get()"
  expect (compiles(code, was), compiles(code, now)) == (true, false)
  expect rulings(was, now) == ["breaking implementer_lost lib.I"]
}

test "another module's unexported method doesn't keep outsiders out" {
  other = "\n-- dep/x/x.go\ntype Sealed interface\{ seal() }"
  was = "import \"dep/x\"; type I interface\{ x.Sealed; M() }{other}"
  now = was.replace("M()", "M(); N()")
  expect_caught_out("x.Sealed", was, now)
  expect rulings(was, now) == ["breaking method_required lib.I.N"]
  expect rulings(was, was.replace("M()", "M(); n()")) == ["breaking method_required lib.I.n"]
  expect rulings(was, was.replace("seal()", "renamed()")).is_empty()
}

test "that module may add to its own sealed interface" {
  was = "import \"dep/x\"; var V x.Sealed\n-- dep/x/x.go\ntype Sealed interface\{ seal() }"
  expect rulings(was, was.replace("seal()", "seal(); N()"))
    == ["compatible added_to_sealed x.Sealed.N"]
}

test "it's undecided if only type arguments would say whether those types are enough" {
  was =
    `type I[T any] interface{ a(T); b() }; type A int; func (A) a(int); type B int; func (B) b()`
  expect rulings(was, was).is_empty()
  expect rulings(was, was.replace("b() }", "b(); N() }")) == ["undecided unknown_implementer lib.I"]
}

test "a hidden type matters only if callers can get hold of one that implements it" {
  hidden = square.replace("Square", "square")
  expect rulings("{shape}; {hidden}", "{larger}; {hidden}")
    == ["compatible added_to_sealed lib.Shape.Sides"]
  expect rulings("{shape}; {hidden}; var V square", "{larger}; {hidden}; var V square")
    == ["breaking implementer_lost lib.Shape"]
}

test "one sealed interface can stop implementing another" {
  node = `type Node interface{ node() }`
  expect rulings(
    "{node}; type Leaf interface\{ Node; leaf() }",
    "{node}; type Leaf interface\{ leaf() }",
  ) == ["breaking implementer_lost lib.Node"]
}

test "a sealed interface needn't have a name" {
  library = `func F(interface{ seal() }); type T int`
  expect rulings("{library}; func (T) seal()", library) == ["breaking implementer_lost lib.F"]
}

test "it's undecided if a change would take type arguments to judge" {
  was = `type Option[T any] interface{ apply(T) }; type Size int; func (Size) apply(int)`
  expect rulings(was, was).is_empty()
  expect rulings(was, was.replace("apply(int)", "apply(uint)"))
    == ["undecided unknown_implementer lib.Option"]
}

test "an interface can stop implementing another module's, by no longer embedding it" {
  other = "\n-- dep/x/x.go\ntype Expr interface\{ M(); expr() }"
  was = "import \"dep/x\"; type E interface\{ x.Expr }{other}"
  expect rulings(was, "type E interface\{ M() }{other}") == ["breaking seal_lost lib.E"]
}

test "a constraint or an unnamed struct can stop implementing a sealed interface" {
  implementer = each(
    `type C interface{ comparable; M(); seal() }`,
    `var V struct{ a; b }; type a int; func (a) seal(); type b int; func (b) M()`,
  )

  expect rulings(
    "type I interface\{ M(); seal() }; {implementer}",
    "type I interface\{ M(); N(); seal() }; {implementer}",
  ) == ["breaking implementer_lost lib.I"]
}

test "one hidden type in place of another isn't a rename, if the API still has the first" {
  was = `type a int; type b int; type O[T any] interface{ apply(T) }; func F(O[a])`
    + "; type S int; func (S) apply(a)"
  expect rulings(was, was.replace("apply(a)", "apply(b)"))
    == ["undecided unknown_implementer lib.O"]
  expect rulings(was, was.replace("(a)", "(b)").replace("[a]", "[b]")).is_empty()
}
