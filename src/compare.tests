import ./cases { examples, rulings }

test "removing what's exported is breaking, and adding to it isn't" {
  declaration = each(
    `const X = 1 << 100`,
    `var X int`,
    `func X() {}`,
    `func X[T any]() {}`,
    `type X[K comparable] map[K]int`,
    `type X = interface{ ~int }`,
  )

  expect rulings(declaration, "") == ["breaking removed lib.X"]
  expect examples(declaration, "").size == 1
  expect rulings("", declaration) == ["compatible added lib.X"]
  expect rulings(declaration, declaration).is_empty()
}

test "renaming parameters or moving a function to another file raises nothing" {
  expect rulings(
    `func F(a, b int) (err error) { return }`,
    "\n-- moved.go\nfunc F(x int, _ int) error \{ return nil }",
  ).is_empty()
}

test "what callers can't reach may change freely" {
  expect rulings(`func f() {}; type t int`, "").is_empty()
  expect rulings("\n-- internal/x/x.go\nfunc F() \{}", "").is_empty()
  expect rulings("\n-- cmd/main/x.go\nfunc F() \{}; func main() \{}", "").is_empty()
}

test "a package is added or removed as a whole" {
  with_sub = "\n-- sub/a.go\nfunc F() \{}"
  expect rulings(with_sub, "") == ["breaking package_removed lib/sub"]
  expect rulings("", with_sub) == ["compatible added lib/sub"]
}
