import ./cases { compiles, rulings }

test "a struct has to stay assignable to an unnamed one that the library exposes" {
  (rest, code) = each(
    (`type U = struct{ A int; b int }`, "var _ lib.U = lib.S\{}"),
    (`func Put(struct{ A int; b int })`, `func _() { lib.Put(lib.S{}) }`),
    (`func Put[T ~struct{ A int; b int }](T) {}`, `func _() { lib.Put(lib.S{}) }`),
  )

  was = "type S struct\{ A int; b int }; {rest}"
  now = "type S struct\{ A int; b bool }; {rest}"
  expect (compiles(code, was), compiles(code, now)) == (true, false)
  expect rulings(was, now) == ["breaking not_assignable lib.S"]
  expect rulings(was, was).is_empty() and rulings(now, was).is_empty()
}

test "that holds when a promoted field becomes the struct's own" {
  rest = `type inner struct{ A int }; type U = struct{ inner }`
  expect rulings("type S struct\{ inner }; {rest}", "type S struct\{ A int }; {rest}")
    == ["breaking not_assignable lib.S"]
}

test "an empty struct may gain a field" {
  rest = `var Done chan struct{}`
  expect rulings("type S struct\{}; {rest}", "type S struct\{ a int }; {rest}").is_empty()
}
