import ./fixtures { describe, own, packages }

const source = `
  import "dep/other"
  // func Open() is here.
  func Open() { Open() }
  func OpenAll() {}
  var Level, Depth int
  type A struct { Name string; *other.B; error }
  type C other.B
  type Failure error
  func (A) Close() {}
  func (*C) Close() {}
  type ViaAlias = A
  func (ViaAlias) Flush() {}
  func Sort[T interface{ Less(T) bool }](struct{ Items []T }) {}
  -- dep/other/b.go
  func Open() {}; type B struct { Ünï int }
  `

fn refused(api: Api) -> List<Text> {
  confirm(api, packages(source)).map(finding => "{finding.subject}: {finding.ruling.headline()}")
}

fn at(line: Int, column: Int) -> Position { Position { file: "lib.go", line, column } }

test "what Go really says is confirmed" {
  api = describe(source)
  expect api.errors.is_empty() and api.declarations[own("Open")].position == at(3, 6)
  expect refused(api).is_empty()
}

test "a position that doesn't hold the declaration is refused" {
  var api = describe(source)
  api.declarations[own("Open")].position = each(
    at(2, 9),   // in a comment
    at(3, 15),  // a call
    at(4, 6),   // a longer name
    at(3, 7),
    at(2, 29),  // past the end of the line before
    at(0, 0),
    at(Int.max_value(), Int.max_value()),
    at(3, Int.min_value()),
    Position { file: "dep/other/b.go", line: 1, column: 21 },  // another package's Open
    Position { file: "missing.go", line: 3, column: 6 },
    none,
  )

  expect refused(api) == ["Open: the source doesn't declare it where Go says"]
}

test "a declaration of another kind is refused" {
  var api = describe(source)
  api.declarations[own("Level")].meaning = :constant(:basic("int"), none)
  expect refused(api) == ["Level: the source doesn't declare it where Go says"]
}

test "another type's method, or a misplaced field, is refused" {
  var api = describe(source)
  :defined(underlying, methods) = edit api.declarations[own("A")].meaning else panic("A is defined")
  :struct(fields) = edit underlying else panic("A is a struct")
  fields[0].position = fields[1].position
  methods[0].position = at(10, 11)
  expect refused(api).map(line => line.cut(':').0) == ["Name", "A.Close"]
}

test "an exported declaration or a package that Go left out is noticed" {
  var api = describe(source)
  _ = api.declarations.swap_remove(own("Depth"))
  expect refused(api) == ["Depth: Go didn't describe it"]
  expect refused(Api { packages: Map(), declarations: Map(), errors: [] })
    == ["lib: Go didn't describe it"]
}
