import ./cases { checked_findings, examples, rulings }
import ./fixtures { packages }
import ./judge { judge }

test "removing what's exported is breaking, and adding to it isn't" {
  declaration = each(
    `const X = 1 << 100`,
    `var X int`,
    `func X() {}`,
    `func X[T any]() {}`,
    `type X[K comparable] map[K]int`,
    `type X = interface{ ~int }`,
  )

  expect rulings(declaration, "") == ["breaking removed lib.X"]
  expect examples(declaration, "").size == 1
  expect rulings("", declaration) == ["compatible added lib.X"]
  expect rulings(declaration, declaration).is_empty()
}

test "renaming parameters or moving a function to another file raises nothing" {
  expect rulings(
    `func F(a, b int) (err error) { return }`,
    "\n-- moved.go\nfunc F(x int, _ int) error \{ return nil }",
  ).is_empty()
}

test "what callers can't reach may change freely" {
  expect rulings(`func f() {}; type t int`, "").is_empty()
  expect rulings("\n-- internal/x/x.go\nfunc F() \{}", "").is_empty()
  expect rulings("\n-- cmd/main/x.go\nfunc F() \{}; func main() \{}", "").is_empty()
}

test "a package is added or removed as a whole" {
  with_sub = "\n-- sub/a.go\nfunc F() \{}"
  expect rulings(with_sub, "") == ["breaking package_removed lib/sub"]
  expect rulings("", with_sub) == ["compatible added lib/sub"]
}

// exp is skipped.
fn with_exp(lib: Str, exp: Str) -> Text {
  "import \"lib/exp\"; var _ = exp.Used; {lib}\n-- exp/a.go\nconst Used = 0; {exp}"
}

test "what only a skipped package's importers would gain or lose is left out" {
  (was, now) = each(
    ("func F()", ""),
    ("const C = 1", "const C = 2"),
    (`type I interface{ M() }`, `type I interface{ M(); N() }`),
    ("type T int; func (T) M()", "type T int; func (*T) M()"),
    ("type A int; type B int", "type A int; type B = A"),
    (`func F[A any]() {}`, `func F[A, B any]() {}`),
  )

  expect rulings(with_exp("", was), with_exp("", now)).is_empty()
  expect rulings(with_exp("", now), with_exp("", was)).is_empty()
}

test "a skipped package may come, go or change its name" {
  with_package = "\n-- exp/main/a.go\nfunc main() \{}\n-- exp/fast/a.go\nfunc F()"
  expect rulings(with_package, "").is_empty() and rulings("", with_package).is_empty()

  var renamed = packages(with_package)
  renamed[2].files[0].source = copy "package quick".bytes
  expect judge(packages(with_package), renamed, "amd64").is_empty()
}

test "the two rules hold for a skipped package's types, however another package exposes them" {
  (lib, name) = each(
    ("type T = exp.T", "lib.T"),
    ("func F(exp.T)", "exp.T"),
    ("var V map[int]exp.T", "exp.T"),
    (`type S struct{ F func() exp.T }`, "exp.T"),
  )

  (was, now, breakage) = each(
    (`type T interface{}`, `type T interface{ M() }`, "method_required"),
    ("type T int; func (T) M()", "type T int; func (*T) M()", "pointer_receiver"),
  )

  expect rulings(with_exp(lib, was), with_exp(lib, now)) == ["breaking {breakage} {name}.M"]
}

test "what's embedded or copied from a skipped package is judged where it's offered" {
  lib = `const C = exp.C; type I interface{ exp.I }`
  expect rulings(
    with_exp(lib, `const C = 1; type I interface{}`),
    with_exp(lib, `const C = 2; type I interface{ M() }`),
  ) == ["breaking value_changed lib.C", "breaking method_required lib.I.M"]
}

test "an exposed type of a skipped package may gain a method, be renamed or be promoted" {
  was = with_exp("func F() exp.T", "type T int")
  expect rulings(was, "{was}; func (T) M()") == ["compatible added exp.T.M"]
  expect rulings(was, with_exp("func F() exp.U", "type U int")).is_empty()
  expect rulings(was, "func F() T; type T int") == ["compatible added lib.T"]
}

test "an implementer of a sealed interface only counts if it takes no skipped import to get it" {
  library = `
    import "lib/internal/base"
    type I interface{ base.I }
    -- internal/base/a.go
    type I interface{ seal() }; type Base struct{}; func (Base) seal()
    -- exp/a.go
    import "lib/internal/base"
    type T struct{ base.Base }
    `

  grown = library.replace("base.I ", "base.I; M() ")
  expect rulings(library, grown) == ["compatible added_to_sealed lib.I.M"]

  // V exposes its embedded field too.
  exposure = "\n-- b.go\nimport \"lib/exp\"; var V exp.T"
  found = checked_findings(library + exposure, grown + exposure)
  expect found.all(finding => finding.ruling == :breaking(:implementer_lost))
  expect found.flat_map(finding => finding.details) == ["exp.T lacks M.", "base.Base lacks M."]
}

test "a skipped package still has to type-check" {
  (good, bad) = ("\n-- exp/a.go\n", "\n-- exp/a.go\n{each("var V missing", "func (")}")
  expect rulings(good, bad) == ["undecided check_error the new version"]
  expect rulings(bad, good) == ["undecided check_error the old version"]
}
