fn outline(source: Str) -> Text {
  sites(source).values().map(site => "{site.name}:{label(site.role)}").join(" ")
}

fn label(role: Role) -> Text {
  match role {
    :package => "package"
    :constant => "const"
    :variable => "var"
    :function => "func"
    :defined_type => "type"
    :alias => "alias"
    :method(receiver) => "on-{receiver}"
    :member => "member"
  }
}

expect outline("package p\nimport (\n\tx \"y\"\n)\nfunc F(a, b int) \{}") == "p:package F:func"

expect outline("const (\n\tA, B = 1, 2.\n\tC\n)\nvar X,\n\tY int")
  == "A:const B:const C:const X:var Y:var"

expect outline("type (A int; B = A; C[T any] = []T; D [2]int)") == "A:type B:alias C:alias D:type"
expect outline(`func (l *List[K, V]) Len() {}; func (T) Ünï() {}`) == "Len:on-List Ünï:on-T"

expect outline("type T struct \{\n\tA, b int `x`\n\t*io.Reader\n\tC struct\{ D int }\n}")
  == "T:type A:member b:member Reader:member C:member D:member"

expect outline("type I interface \{ M(a int) (b error) }") == "I:type M:member"

test "a name that's only used, quoted or local isn't declared" {
  expect outline("var A = B +\n\tC\nvar\nD = f(\n\tE,\n)") == "A:var D:var"
  expect outline("// func A()\n/* func B()\n*/ var C = `\nfunc D()` + \"\\\"; func E()\"")
    == "C:var"
  expect outline("var A = '\"' /*\n*/ var B = '\\''; var C int") == "A:var B:var C:var"
  expect outline("func F() \{\n\tvar (A int)\n\ttype B int\n}") == "F:func"
}

test "a byte order mark is skipped, but counted" {
  expect sites(concat([[0xef, 0xbb, 0xbf], "package p"])).keys() == [11]
}

table Piece   | text: Str {
  var_word    | "var "
  type_word   | "type "
  func_word   | "func "
  struct_word | "struct"
  name        | "Abc"
  round       | "("
  round_end   | ")"
  square      | "["
  curly       | "\{"
  curly_end   | "}"
  comma       | ","
  dot         | "."
  quote       | "\""
  backslash   | "\\"
  comment     | "/*"
  line_break  | "\n"
}

test "in any text, each site holds its name" (pieces: List<Piece>) {
  source = pieces.map(piece => piece.text).join("")
  for offset, site in sites(source) { expect source.bytes[offset..].starts_with(site.name) }
}
