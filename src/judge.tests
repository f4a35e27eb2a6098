import ./cases { rulings }
import ./fixtures { describe, own, packages }

test "an error in either version is undecided, even in a function's body" {
  broken = `func f() { missing() }`
  expect rulings(broken, "") == ["undecided check_error the old version"]
  expect rulings("", broken) == ["undecided check_error the new version"]
}

test "a type error doesn't hide a removal" {
  expect rulings(`var A, B int`, `var A int = ""`)
    == ["undecided check_error the new version", "breaking removed lib.B"]
}

test "a syntax error doesn't look like a removal" {
  expect rulings(`func F() {}`, `func F( {}`) == ["undecided check_error the new version"]
}

test "nothing is ruled from a description that the source contradicts" {
  source = `var A, B int`
  var wrong = describe(source)
  wrong.declarations[own("A")].position = wrong.declarations[own("B")].position
  found = judge_described(wrong, packages(source), describe(""), packages(""))
  expect found.map(finding => finding.ruling) == [:undecided(:wrong_position)]
}

// Words are kept apart, so that the next test can move them about.
const varied = `
  import "dep/x"
  const C , D = 1 , "d"
  const N x.T = C << 2
  var V , W = New [ int ] ( ) , [ N ] E { }
  type E struct { A int ; * L [ E ] ; x.T ; I }
  type L [ T any ] struct { Next * L [ T ] ; v T }
  type P [ K comparable , T Num ] map [ K ] L [ T ]
  type A [ T any ] = L [ [ ] T ]
  type B = E
  type I interface { error ; M ( ... B ) chan I ; seal ( ) }
  type Num interface { ~ int | x.T | float64 }
  func New [ T Num ] ( ) A [ T ] { panic ( 0 ) }
  func ( l * L [ T ] ) Get ( ) T { return l.v }
  func ( P [ K , T ] ) Put ( K , T ) { }
  func ( B ) seal ( ) { }
  `

fn damaged(edits: [(u8, u8?)]) -> Text {
  var words = varied.replace("\n", " ; ").words().map(word => Text(word))
  names = words.filter(word => word[0].is_letter() and word.size <= 3)
  places = List.filled_by(words.size, at => at).filter(at => names.has(words[at]))
  for (place, name) in edits {
    words[places[Int(place) % places.size]] = if name is some(pick) {
      names[Int(pick) % names.size]
    } else {
      "K , T"
    }
  }

  "{words.join(" ")}\n-- dep/x/x.go\ntype T uint"
}

test "source that makes no sense is undecided, and its positions are still confirmed" (
  edits: [(u8, u8?); 2],
) {
  expect describe(damaged([])).errors.is_empty()

  good = packages(damaged([]))
  bad = packages(damaged(edits))
  for (before, after) in [(good, bad), (bad, good), (bad, bad)] {
    doubts = judge(before, after, "amd64").filter_map(finding => {
      if finding.ruling is :undecided(doubt) { doubt } else { none }
    })

    expect doubts.has(:check_error) == not describe(damaged(edits)).errors.is_empty()
    expect not doubts.has(:wrong_position) and not doubts.has(:not_described)
  }
}

test "the wrong number of type arguments is undecided" {
  source = each(
    damaged([(0, none), (152, none)]),
    `type L[T any] int; func (L[A, B]) M() B { panic(0) }`,
    `type L[A, B any] struct{ V B }; type T struct{ L[int] }`,
  )

  expect judge(packages(source), packages(source), "amd64")
    .all(finding => finding.ruling is :undecided(_))
}

test "a type that's nested absurdly deep is undecided" {
  (open, close) = each(("[]", ""), ("interface\{ M(", ") }"), ("struct\{ A ", " }"))
  nested = packages("type T int; func (T) M({open.repeat(1000)}int{close.repeat(1000)})")
  found = judge(nested, nested, "amd64")
  expect not found.is_empty() and found.all(finding => finding.ruling is :undecided(_))
}

test "a constraint that lists a pointer to itself is undecided" {
  source = packages(`type I interface{ *interface{ I }; *interface{ I } }`)
  expect judge(source, source, "amd64")[0].ruling == :undecided(:check_error)
}

test "so is one that's in any other place where a value's type belongs" {
  shape = each(
    "*X",
    "[]X",
    "[1]*X",
    "map[int]X",
    "chan X",
    "func(X)",
    "func() X",
    `*struct{ A X }`,
    "G[X]",
  )

  term = shape.replace("X", each(`interface{ I }`, "A"))
  source =
    packages("type G[T any] int; type I interface\{ {term}; {term} }; type A = interface\{ I }")
  found = judge(source, source, "amd64")
  expect not found.is_empty() and found.all(finding => finding.ruling is :undecided(_))
}
