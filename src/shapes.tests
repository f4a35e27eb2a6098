import ./fixtures { describe, own }

const shared = `
  type Reader interface{ Read([]byte) int }
  type List[T any] struct{ next *List[T] }
  type Pairs[T any] = map[string]T
  type Self interface{ M() interface{ Self } }
  type Count int
  `

// The types in a group are identical, and no others are.
const groups: List<List<Text>> = [
  ["[]byte", "[]uint8"],
  ["[]rune", "[]int32"],
  ["[2]int"],
  ["[3]int"],
  ["any", `interface{}`, `interface{ any }`],
  ["int"],
  ["Count"],
  ["*Count"],
  ["chan int"],
  ["<-chan int"],
  ["func(a, b int)", "func(int, int)"],
  ["func([]int)"],
  ["func(...int)"],
  ["func() []int"],
  ["Pairs[int]", "map[string]int"],
  ["map[int]int"],
  ["List[Pairs[byte]]", "List[map[string]uint8]"],
  ["List[int]"],
  [`struct{ Count Count }`],
  [`struct{ Count }`],
  [`struct{ Count "tag" }`],
  ["Reader"],
  [`interface{ Reader; error }`, `interface{ Error() string; Read([]byte) int }`],
  [`interface{ Error() string; Write([]byte) int }`],
  [`interface{ Self }`, `interface{ M() interface{ Self } }`],
]

test "types are identical just when Go says so" {
  cases = List
    .filled_by(groups.size, group => groups[group].map(type => (group, type)))
    .flat_map(members => members)

  var source = Text(shared)
  for at, (_, type) in cases { source.add("\ntype T{at} = {type}") }
  version = Version(describe(source))
  expect version.api.errors.is_empty()

  for i, (a, left) in cases {
    for j, (b, right) in cases {
      found = are_identical(version, alias(version, "T{i}"), alias(version, "T{j}"))
      expect (left, right, found) == (left, right, a == b)
    }
  }
}

test "what failed to type-check is unknown, unless something else differs" {
  version = Version(describe(`type A = func(x); type B = func(int); type C = func(x) int`))
  expect overlay(version, alias(version, "A"), version, alias(version, "B")).likeness == :unknown
  expect overlay(version, alias(version, "A"), version, alias(version, "C")).likeness == :different
}

fn alias(version: Version, name: Str) -> Type {
  :alias(target) = version.declaration(own(name)).meaning else panic("it isn't an alias")
  target
}
