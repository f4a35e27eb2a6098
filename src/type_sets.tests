import ./fixtures { describe, own }
import ./spelling { Scope }
import ./version { declared_type }

fn flattened(source: Str) -> Text {
  version = Version(describe(source))
  set = type_set(version, declared_type(version.declaration(own("I"))))
  if set.is_complete {
    Scope { version, parameters: [] }.spell(set.as_type())
  } else {
    "incomplete"
  }
}

expect flattened(
  `type G[T any] interface{ Get() T }; type I interface{ G[int]; error; Error() string }`
) == `interface{ Error() string; Get() int }`

expect flattened(`type S interface{ ~int | ~int8 }; type I interface{ S | string; comparable }`)
  == `interface{ comparable; ~int | ~int8 | string }`

expect flattened(`type N int; type I interface{ ~int | ~uint | bool; N | ~bool | string }`)
  == `interface{ lib.N | bool }`

expect flattened(`type I interface{ int | any }`) == `interface{}`
expect flattened(`type I interface{ missing }`) == "incomplete"
expect flattened(`type I interface{ J }; type J interface{ I }`) == "incomplete"

expect flattened(`type J interface{ int }; type I interface{ int | J; int | J }`)
  == `interface{ int }`

// Each step unites or intersects two earlier constraints.
test "a constraint lists each type that it allows just once" (steps: [(u8, u8, Bool); 5]) {
  var source = `type C0 interface{ int | bool }; type C1 interface{ int | uint }`
  var allowed: List<List<Text>> = [["bool", "int"], ["int", "uint"]]
  for (left, right, is_union) in steps {
    (a, b) = (Int(left) % allowed.size, Int(right) % allowed.size)
    source.add("; type C{allowed.size} interface\{ C{a} {if is_union { "|" } else { ";" }} C{b} }")
    (x, y) = (Set.of(allowed[a]), Set.of(allowed[b]))
    allowed.push((if is_union { x.union(y) } else { x.intersection(y) }).keys().sorted())
  }

  listed = flattened("{source}; type I C6").trim_prefix("interface\{ ").trim_suffix(" }")
  expect listed.split_text(" | ").map(type => Text(type)).sorted() == allowed[6]
}

// Each level reaches the last, X#, by two routes. Go would take too long over that, so it describes
// each level on top of `base`, and they're stacked afterwards.
fn stacked_set(base: Str, level: Str) -> TypeSet {
  var source = "type I0 interface\{ {base} }"
  for number in 1..=40 {
    source.add("; type X{number} = I0; {level.replace("#", "{number}")}")
  }

  var api = describe(source)
  expect api.errors.is_empty()
  for number in 1..=40 {
    below = declared_type(api.declarations[own("I{number - 1}")])
    api.declarations[own("X{number}")].meaning = :alias(below)
  }

  version = Version(api)
  type_set(version, declared_type(version.declaration(own("I40"))))
}

test "interfaces may embed one another by two routes at each of many levels" {
  level = `type (A# interface{ X# }; B# interface{ X# }; I# interface{ A#; B# })`
  set = stacked_set("M()", level)
  expect set.is_complete and set.methods.keys().map(name => name.text) == ["M"]
}

test "that goes for each kind of route" {
  set = stacked_set(
    "int",
    each(
      `type I# interface{ X#; X# }`,
      `type I# interface{ X# | X# }`,
      `type I# = interface{ X#; interface{ X# } }`,
      `type (G#[T any] interface{ X# }; I# interface{ G#[int] | G#[bool] })`,
    ),
  )

  expect set.is_complete and set.terms == [Term { has_tilde: false, type: :basic("int") }]
}
