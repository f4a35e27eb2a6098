import ./cases { rulings }

const lost: List<Text> = ["breaking not_comparable lib.T"]

test "an unexported field can make a struct incomparable" {
  types = `type box[P any] struct{ p P }; type ref[P any] struct{ p *P }; type list []int`
  struct = "{types}; type T struct\{ x "
  comparable = each("int", "any", "*list", "chan list", "[2]string", "box[box[int]]", "ref[list]")
  incomparable = each("list", "map[int]int", "[0]func()", "box[box[list]]")
  expect rulings("{struct}{comparable} }", "{struct}{incomparable} }") == lost
  expect rulings("{struct}{incomparable} }", "{struct}{comparable} }").is_empty()
}

test "a generic struct has to stay comparable for the arguments that it was comparable for" {
  expect rulings(`type T[P any] struct{ p *P }`, `type T[P any] struct{ p P }`) == lost
  expect rulings(`type T[P any] struct{ p P }`, `type T[P any] struct{ p []P }`) == lost

  head = "type T[P {each("comparable", "~int | string")}]"
  expect rulings("{head} struct\{ p *P }", "{head} struct\{ p P }").is_empty()
}

test "a struct that contains itself is undecided" {
  (head, field) = each(("type T", "T"), ("type T", "[1]T"), ("type T[P any]", "T[[]P]"))
  found = rulings("{head} struct\{}", "{head} struct\{ x {field} }")
  expect not found.is_empty() and found.all(line => line.starts_with("undecided"))
}
