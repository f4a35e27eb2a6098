import ./cases { examples, rulings }

test "a function's parameters and results have to stay as they are" {
  was = `func F(a int, b []string) error`
  expect rulings(was, `func F(a int) error`) == ["breaking parameters_changed lib.F"]
  expect rulings(was, `func F(a int, b ...string) error`) == ["breaking parameters_changed lib.F"]
  expect rulings(was, `func F(a int, b []string, c ...int) error`)
    == ["breaking became_variadic lib.F"]
  expect rulings(was, `func F(a int, b []string)`) == ["breaking results_changed lib.F"]
  expect examples(was, `func F()`) == [`func _() { var _ func(int, []string) error = lib.F }`]
}

test "a variable's type has to stay as it is, whether it's written or inferred" {
  expect rulings(`var V int`, `var V = 3`).is_empty()
  expect rulings(`var V = 3`, `var V = 3.0`) == ["breaking type_changed lib.V"]
  expect rulings(`var V chan int`, `var V <-chan int`) == ["breaking type_changed lib.V"]
}

test "the only change of kind that's compatible is from a function to a variable" {
  kinds = [`const X = 1`, `var X func()`, `func X() {}`, `type X func()`]
  from = each(0..4)
  to = each(0..4)
  lost = ["constant", "variable", "function", "type"][from]
  expect rulings(kinds[from], kinds[to]) == match (from, to) {
    (2, 1) => ["compatible became_variable lib.X"]
    _ if from == to => List<Text>()
    else => ["breaking no_longer_{lost} lib.X"]
  }
}

test "a function that becomes a variable of another type is breaking" {
  expect rulings(`func F()`, `type t func(); var F t`) == ["breaking no_longer_function lib.F"]
}

test "types are followed through aliases" {
  expect rulings(`func F([]byte)`, `type raw = []uint8; func F(raw)`).is_empty()
  expect rulings(`type A = int; func F(A)`, `type A = string; func F(A)`)
    == ["breaking alias_changed lib.A", "breaking parameters_changed lib.F"]
  expect rulings(`type A = int`, `type A int`) == ["breaking alias_changed lib.A"]
}

test "a type may be renamed or moved if an alias is left behind" {
  was = `type Old struct{}; func F(Old)`
  expect rulings(was, `type New struct{}; type Old = New; func F(New)`)
    == ["compatible added lib.New"]
  expect rulings(
    was,
    "import \"lib/internal/x\"; type Old = x.T; func F(x.T)\n-- internal/x/x.go\ntype T struct\{}",
  ).is_empty()
  expect rulings(was, `type New struct{}; func F(New)`)
    == ["breaking parameters_changed lib.F", "breaking removed lib.Old", "compatible added lib.New"]
}

test "a hidden type may be renamed, but not split in two" {
  was = `type a int; func Get() a; func Put(a)`
  expect rulings(was, `type b int; func Get() b; func Put(b)`).is_empty()
  expect rulings(was, `type b int; type c int; func Get() b; func Put(c)`)
    == ["breaking type_split lib.Put"]

  // Get is met first, but Put hasn't changed.
  expect rulings(was, `type a int; type b int; func Get() b; func Put(a)`)
    == ["breaking results_changed lib.Get"]
}

test "another module's types are matched by import path" {
  others =
    "\n-- dep/a/a.go\ntype T int\n-- dep/b/b.go\nimport \"dep/a\"; type T int; type Same = a.T"
  was = "import \"dep/a\"; var V a.T{others}"
  expect rulings(was, "import \"dep/b\"; var V b.Same{others}").is_empty()
  expect rulings(was, "import \"dep/b\"; var V b.T{others}") == ["breaking type_changed lib.V"]
}

test "what depends on a missing import is undecided, unless it plainly changed" {
  was = `import "io"; func F(io.Reader)`
  expect rulings(was, was)[2..] == ["undecided unknown_type lib.F"]
  expect rulings(was, `import "io"; func F(io.Reader, int)`)[2..]
    == ["breaking parameters_changed lib.F"]
}

test "an unnamed struct or interface has to stay as it is" {
  (was, now) = each(
    (`struct{ A int }`, `struct{ A, b int }`),
    (`struct{ A int }`, `struct{ B int }`),
    (`interface{ A() }`, `interface{}`),
    (`interface{ A() }`, `interface{ B() }`),
  )

  expect rulings("var V {was}", "var V {now}") == ["breaking type_changed lib.V"]
}

test "a hidden generic type may be renamed, and its members are still compared" {
  was = `type a[T any] struct{ V T }; func Get() a[int]`
  renamed = `type b[T any] struct{ V T }; func Get() b[int]`
  expect rulings(was, renamed).is_empty()
  expect rulings(was, renamed.replace("V T", "V *T")) == ["breaking type_changed lib.a.V"]
  expect rulings(was, renamed.replace("[int]", "[bool]")) == ["breaking results_changed lib.Get"]
}
