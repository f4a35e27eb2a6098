import ./cases { caller_errors }
import ./fixtures { describe, own }
import ./version { declared_type }

table Letter | text: Str {
  a          | "A"
  b          | "B"
  c          | "C"
  d          | "D"
}

// Each struct may have X in one of these ways.
type Offer = nothing | field | value_method | pointer_method
data Embedding { type: Letter, is_pointer: Bool }
data Struct { offer: Offer, embeds: [Embedding?; 3] }

fn source_of(structs: [Struct]) -> Text {
  var source = ""
  for at, struct in structs {
    name = Letter.all[at].text
    var fields = Map<Letter, Text>()
    for embed in struct.embeds.filter_map(each => each) {
      // A struct can only contain a later one by value, or it would contain itself.
      star = if embed.is_pointer or Int(embed.type) <= at { "*" } else { "" }
      fields[embed.type] = "{star}{embed.type.text}; "
    }

    own_field = if struct.offer == :field { "X func()" } else { "" }
    source.add("type {name} struct\{ {fields.values().join("")}{own_field} }\n")
    if struct.offer == :value_method { source.add("func ({name}) X() \{}\n") }
    if struct.offer == :pointer_method { source.add("func (*{name}) X() \{}\n") }
  }

  source
}

test "what can be selected is what Go's type checker accepts" (structs: [Struct; 4]) {
  source = source_of(structs)
  version = Version(describe(source))
  expect version.api.errors.is_empty()

  found = members(version, declared_type(version.declaration(own("A"))))
  x = Name { package: "", text: "X" }
  refused = caller_errors(
    `
      func _(v lib.A) { _ = &v.X }
      func _(v func() lib.A) { _ = &v().X }
      var _ = (*lib.A).X
      var _ = lib.A.X
      var _ = lib.A{X: nil}
      `,
    source,
  )

  expect found.fields.has(x) == not refused.has(1)
  expect (found.fields.get(x)?.is_indirect == true) == not refused.has(2)
  expect found.methods.has(x) == not refused.has(3)
  expect (found.methods.get(x)?.needs_pointer == false) == not refused.has(4)
  expect (found.fields.get(x)?.is_promoted == false) == not refused.has(5)
}

test "a deep lattice of embedded structs takes no time" {
  var source = Text(`type L40 struct{ X int }; type R40 struct{}`)
  for depth in 0..40 {
    below = "struct\{ *L{depth + 1}; *R{depth + 1} }"
    source.add("\ntype L{depth} {below}; type R{depth} {below}")
  }

  version = Version(describe(source))
  found = members(version, declared_type(version.declaration(own("L0"))))
  expect found.fields.keys().map(name => name.text) == ["L1", "R1"]
}
