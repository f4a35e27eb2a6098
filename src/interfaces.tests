import ./cases { examples, rulings }

test "adding a method to an interface that outsiders can implement is breaking" {
  was = `type I interface{ A() }`
  expect rulings(was, `type I interface{ A(); B() }`) == ["breaking method_required lib.I.B"]
  expect rulings(was, `type I interface{ A(); b() }`) == ["breaking method_required lib.I.b"]
  expect rulings(was, `type I interface{ A(); error }`) == ["breaking method_required lib.I.Error"]
  expect examples(was, `type I interface{ A(); B() }`)
    == [`func _(v interface{ A() }) { var _ lib.I = v }`]
}

test "that holds however callers come by the interface" {
  (setting, subject) = each(
    (`type I = i`, "lib.I.B"),
    (`type I i`, "lib.I.B"),
    (`type I interface{ i }`, "lib.I.B"),
    (`type I[T any] interface{ i; Get() T }`, "lib.I.B"),
    (`type I interface{ ~int; i }`, "lib.I.B"),
    (`func F(i)`, "lib.i.B"),
    (`type T struct{ Hook []i }`, "lib.i.B"),
  )

  expect rulings("{setting}; type i interface\{}", "{setting}; type i interface\{ B() }")
    == ["breaking method_required {subject}"]
}

test "it holds for an interface that has no name" {
  expect rulings(`func F(interface{ A() })`, `func F(interface{ A(); B() })`)
    == ["breaking parameters_changed lib.F"]
}

test "removing or changing a method is breaking" {
  expect rulings(`type I interface{ A(); B() I }`, `type I interface{ B() error }`)
    == ["breaking method_removed lib.I.A", "breaking results_changed lib.I.B"]
}

test "methods may be reordered, or moved into an embedded interface" {
  expect rulings(
    `type I interface{ A(x int); Error() string }`,
    `type a interface{ A(y int) }; type I interface{ error; a }`,
  ).is_empty()
}

test "a method may have been in what failed to type-check" {
  expect rulings(`type I interface{ missing }`, `type I interface{ A() }`)
    == ["undecided check_error the old version", "undecided unknown_members lib.I"]
}
