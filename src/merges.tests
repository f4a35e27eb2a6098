import ./cases { compiles, examples, rulings }

test "two types that callers can name can't become one" {
  was = `type A int; type B int`
  expect rulings(was, `type A = B; type B int`) == ["breaking types_merged lib.A"]
  expect examples(was, `type A int; type B = A`)
    == [`func _() { switch any(nil).(type) { case lib.B, lib.A: } }`]
}

test "a defined type can't become an alias of what it was defined as" {
  type = each("int", "[]string", "error")
  expect rulings("type T {type}", "type T = {type}") == ["breaking types_merged lib.T"]
}

test "hidden types may merge" {
  expect rulings(`type a int; type B int; var X a`, `type B int; var X B`).is_empty()
}

test "they may not if aliases let a type switch tell them apart" {
  was = `type a int; type b int; type A = *a; type B = *b`
  now = `type a int; type A = *a; type B = *a`
  code = `func _(v any) { switch v.(type) { case lib.A, lib.B: } }`
  expect (compiles(code, was), compiles(code, now)) == (true, false)
  expect rulings(was, now) == ["breaking types_merged lib.b"]
  expect rulings(was, was.replace("b", "c")).is_empty()
}

test "types may become different instances of a new generic type" {
  was = `type Ints struct{ V int; x int }; type Texts struct{ V string; x int }; func F(Ints)`
  list = `type List[T any] struct{ V T; x int }`
  now = "{list}; type Ints = List[int]; type Texts = List[string]; func F(List[int])"
  expect rulings(was, now) == ["compatible added lib.List"]
  expect rulings("{list}; {was}", now)
    == ["breaking types_merged lib.Ints", "breaking types_merged lib.Texts"]
}

test "a generic type can't become an alias that ignores an argument" {
  expect rulings(`type ID[T any] int`, `type id int; type ID[T any] = id`)
    == ["breaking types_merged lib.ID"]
}

test "an alias can tell two hidden types apart by a type argument" {
  was = `type G[T any] int; type a int; type b int; type A = G[a]; type B = G[b]`
  expect rulings(was, was.replace("G[b]", "G[a]")) == ["breaking types_merged lib.b"]
}

test "two generic types can become one for just some arguments" {
  now = `type p[X, Y any] int; type A[T any] = p[T, int]; type B[T any] = p[int, T]`
  expect rulings(`type A[T any] int; type B[T any] int`, now) == ["breaking types_merged lib.B"]
}

fn expect_agrees_with_go(was: Str, now: Str, a: Str, b: Str) {
  code = "func _(v any) \{ switch v.(type) \{ case {a}, {b}: } }"
  expect compiles(code, was)
  expect (now, rulings(was, now).is_empty()) == (now, compiles(code, now))
}

const wrappers: List<Text> = ["X", "*X", "func(X)", `struct{ F X }`, `interface{ M() X }`, "G[X]"]

test "hidden types are merged just when Go says so, wherever an alias has them" {
  shape = wrappers[each(0..wrappers.size)].replace("X", wrappers[each(0..wrappers.size)])
  start = "type G[T any] int; type (a int; b int; c int); type A = {shape.replace("X", "a")}"
  expect_agrees_with_go(
    "{start}; type B = {shape.replace("X", "b")}",
    "{start}; type B = {shape.replace("X", each("a", "c"))}",
    "lib.A",
    "lib.B",
  )
}

test "so are generic types, wherever their parameters go" {
  lists = ["T, int", "int, T", "*T, int", "*int, T", "[]T, int"]
  a = "type A[T any] = p[{lists[each(0..lists.size)]}]"
  b = "type B[T any] = p[{lists[each(0..lists.size)]}]"
  now = "type p[X, Y any] int; {a}; {b}"
  cases = "lib.A[int], lib.A[*int], lib.A[[]int]"
  expect_agrees_with_go(`type A[T any] int; type B[T any] int`, now, cases, cases.replace("A", "B"))
}
