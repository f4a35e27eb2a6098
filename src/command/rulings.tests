// Whole reports of rulings. The tests beside each module try the rulings one at a time.
import server/scenarios { CommandResult }
import ./runs { declaring, go_mods, run }

test "a sealed interface may gain a method only if nothing that implemented it falls short"
    with scenarios {
  was = declaring("lib", [
    `type Both interface{ a(); b() }`,
    `type Node interface{ node() }`,
    `type Shape interface{ shape() }`,
    `type Square struct{}`,
    `func (Square) shape() {}`,
    `type A struct{}`,
    `func (A) a() {}`,
    `type B struct{}`,
    `func (B) b() {}`,
  ])

  now = declaring("lib", [
    `type Both interface{ N(); a(); b() }`,
    `type Node interface{ Pos() int; node() }`,
    `type Shape interface{ Sides() int; shape() }`,
    `type Square struct{}`,
    `func (Square) shape() {}`,
    `type A struct{}`,
    `func (A) a() {}`,
    `type B struct{}`,
    `func (B) b() {}`,
  ])

  expect run("old new", go_mods + [("old/lib.go", was), ("new/lib.go", now)]) == CommandResult {
    exit_code: 1,
    stdout: `
      Breaking changes (2)
        new/lib.go:3:22: lib.Both.N: the method was added to an interface that outsiders can implement
            Outsiders can implement it by embedding lib.A and lib.B.
            Code that uses a type of its own as this interface stops compiling, until that type has the method.
        new/lib.go:7:6: lib.Shape: one of the library's types no longer implements it
            lib.Square lacks Sides.
            Code that uses that type as this interface stops compiling.
            For example: func _(v lib.Square) { var _ lib.Shape = v }

      Compatible changes (1)
        new/lib.go:5:22: lib.Node.Pos: the method was added to an interface that outsiders can't implement without getting it

      Judged for linux/amd64
      BREAKING: this release will break callers.

      `,
  }
}

test "a renamed hidden type in a constraint is matched, and its lost field is reported"
    with scenarios {
  was = declaring("lib", [
    `type a struct{ X int }`,
    `type b struct{ Y, Z int }`,
    `func F[T *a | *b](x T) {}`,
    `func New() *b { return nil }`,
  ])

  now = declaring("lib", [
    `type a struct{ X int }`,
    `type d struct{ Y int }`,
    `func F[T *d | *a](x T) {}`,
    `func New() *d { return nil }`,
  ])

  expect run("old new", go_mods + [("old/lib.go", was), ("new/lib.go", now)]) == CommandResult {
    exit_code: 1,
    stdout: `
      Breaking changes (1)
        old/lib.go:5:19: lib.b.Z: the field can no longer be selected
            Callers can't name this type, but reach it through lib.F.
            In its place there's now lib.d.
            Code that reads or sets it stops compiling.

      Judged for linux/amd64
      BREAKING: this release will break callers.

      `,
  }
}

test "a result that becomes another hidden type is blamed, and not the use that stayed"
    with scenarios {
  was = declaring("lib", [`type a int`, `func Get() a { return 0 }`, `func Put(a) {}`])

  now = declaring("lib", [
    `type a int`,
    `type b int`,
    `func Get() b { return 0 }`,
    `func Put(a) {}`,
  ])

  expect run("old new", go_mods + [("old/lib.go", was), ("new/lib.go", now)]) == CommandResult {
    exit_code: 1,
    stdout: `
      Breaking changes (1)
        new/lib.go:7:6: lib.Get: its results changed
            was: func() lib.a
            now: func() lib.b
            Code that uses the old results, or uses it as a function of the old type, stops compiling.

      Judged for linux/amd64
      BREAKING: this release will break callers.

      `,
  }
}

test "a method that becomes ambiguous in an unnamed struct is reported at its variable"
    with scenarios {
  was = declaring("lib", [
    `type Log struct{}`,
    `type DB struct{}`,
    `func (DB) Close() {}`,
    `var Default struct{ Log; DB }`,
  ])

  now = declaring("lib", [
    `type Log struct{}`,
    `type DB struct{}`,
    `func (DB) Close() {}`,
    `var Default struct{ Log; DB }`,
    `func (Log) Close() {}`,
  ])

  expect run("old new", go_mods + [("old/lib.go", was), ("new/lib.go", now)]) == CommandResult {
    exit_code: 1,
    stdout: `
      Breaking changes (1)
        new/lib.go:9:5: lib.Default.Close: the method can no longer be selected
            It's a member of an unnamed struct, which callers reach through lib.Default.
            It comes by embedding from old/lib.go:7:11.
            Code that calls it, or uses the type as an interface that has it, stops compiling.

      Compatible changes (1)
        new/lib.go:11:12: lib.Log.Close: it was added

      Judged for linux/amd64
      BREAKING: this release will break callers.

      `,
  }
}

test "changes to a constant, a constraint, a signature and a struct each get an example"
    with scenarios {
  was = declaring("lib", [
    `const Limit = 1`,
    `type Key struct{ id int }`,
    `func Max[T any](x T) {}`,
    `func Open(name string) {}`,
  ])

  now = declaring("lib", [
    `const Limit = 2`,
    `type Key struct{ id []int }`,
    `func Max[T comparable](x T) {}`,
    `func Open(path string, flags ...int) {}`,
  ])

  expect run("old new", go_mods + [("old/lib.go", was), ("new/lib.go", now)]) == CommandResult {
    exit_code: 1,
    stdout: `
      Breaking changes (4)
        new/lib.go:3:7: lib.Limit: the constant's value changed
            was: 1
            now: 2
            Code that relies on the old value, as an array length or to keep switch cases or map keys distinct, stops compiling.
            For example: func _() { _ = map[bool]int{false: 0, lib.Limit == 1: 1} }
        new/lib.go:7:6: lib.Max: a type parameter's constraint is stricter
            was: lib.Max[T interface{}]
            now: lib.Max[T interface{ comparable }]
            Code that passes a type argument which only met the old constraint stops compiling.
            For example: func _[T interface{}]() { _ = lib.Max[T] }
        new/lib.go:9:6: lib.Open: it gained a variadic parameter
            was: func(string)
            now: func(string, ...int)
            Ordinary calls still work, but code that uses it as a function of the old type, or to satisfy an interface, stops compiling.
            For example: func _() { var _ func(string) = lib.Open }
        new/lib.go:5:6: lib.Key: its values can no longer be compared
            Code that uses == on it, or uses it as a map's key, stops compiling.
            For example: func _(v lib.Key) { _ = v == v }

      Judged for linux/amd64
      BREAKING: this release will break callers.

      `,
  }
}
