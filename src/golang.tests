import ./api { Instance, Position, Signature }
import ./fixtures { describe, own, type_of_v }

fn errors(source: Str) -> List<Text> { describe(source).errors.map(error => error.message) }

test "a function is described with its position" {
  function =
    describe("\nfunc Sum(first int, rest ...int) bool \{ return true }").declarations[own("Sum")]
  expect function.position == Position { file: "lib.go", line: 2, column: 6 }
  expect function.meaning == :function(Signature {
    parameters: [:basic("int"), :slice(:basic("int"))],
    results: [:basic("bool")],
    is_variadic: true,
  })
}

test "an unexported type is described only if an exported declaration mentions it" {
  library = describe(`type used struct{ next *used }; type unused int; var V used`)
  expect library.declarations.keys().map(name => name.text) == ["V", "used"]
}

test "an alias is left for Stet to follow" {
  library = describe(`type A = int; var V A`)
  expect type_of_v(library) == :named(Instance { name: own("A"), arguments: [] })
  expect library.declarations[own("A")].meaning == :alias(:basic("int"))
}

test "a line comment doesn't move a position" {
  library = describe("\n//line other.y:90\nvar V int")
  expect library.declarations[own("V")].position == Position { file: "lib.go", line: 3, column: 5 }
}

test "imports resolve only to supplied packages, even for the standard library" {
  expect errors("import \"dep/x\"; var V x.T\n-- dep/x/x.go\ntype T int").is_empty()
  expect errors(`import "io"; var V io.Reader`)
    == ["could not import io (it isn't in the supplied folders; add one with --imports)"]
  expect type_of_v(describe(`import "io"; var V io.Reader`)) == :invalid
}

test "it's an error to import a command, or someone else's internal package" {
  (path, folder) = each(
    ("lib/cmd/main", "cmd/main"),
    ("lib/a/internal/x", "a/internal/x"),
    ("dep/internal/x", "dep/internal/x"),
  )

  expect errors("import _ \"{path}\"\n-- {folder}/x.go\nfunc main() \{}").size == 1
}

test "an import cycle is an error" {
  expect errors("import _ \"lib/a\"\n-- a/a.go\nimport _ \"lib\"")
    == ["could not import lib (import cycle)"]
}

test "the bodies of the library's functions are checked, and a function may have none" {
  expect errors(`func f() { missing() }`) == ["undefined: missing"]
  expect errors(`func InAssembly()`).is_empty()
}

test "nothing is described of a package with a syntax error" {
  library = describe("var V int\n-- other.go\nfunc (")
  expect library.declarations.is_empty() and library.packages["."].clause is none
  expect library.errors.map(error => error.position?.file else "") == ["other.go"]
}

test "a target doesn't have the tags of the machine that runs this" {
  tag = each("amd64.v1", "arm64.v8.0", "goexperiment.regabiargs")
  file = File { path: "a.go", source: concat(["//go:build {tag}\n\npackage lib"]) }
  expect not Go.read_header(file, Target { system: "linux", architecture: "386" }).is_built
}

// Each alias uses the last one twice, wherever `shape` has X.
fn doubling_aliases(shape: Str, levels: Int) -> Text {
  var source = "type a0 = int; var V a{levels}"
  for level in 0..levels {
    source.add("; type a{level + 1} = {shape.replace("X", "a{level}")}")
  }

  source
}

test "a type that's too large once its aliases are written out is an error" {
  expect errors(doubling_aliases("func(X, X)", 26)).has("its type is too large to describe")
}

test "however a type doubles, it's described while that's feasible, and is an error after" {
  (levels, is_feasible) = each((8, true), (17, false))
  source = each(
    doubling_aliases("func(X) X", levels),
    doubling_aliases(`struct{ A, B *X }`, levels),
    doubling_aliases("map[*X]X", levels),
    doubling_aliases(`interface{ M(X) X }`, levels),
    "var V {"func(a, b ".repeat(levels)}int{")".repeat(levels)}",
  )

  expect errors(source).is_empty() == is_feasible
}
