fn listed(text: Str) -> List<Text> {
  requirements(text, "go.mod").values().map(found => {
    "{found.position.line}:{found.position.column} {found.path}@{found.version}"
  })
}

test "requirements are read from single lines and from blocks, with their positions" {
  text = """
    module x.io/lib
    require x.io/a v1.0.0 // x.io/comment v1.0.0
    require (
      // require x.io/comment v1.0.0

      x.io/B/v2 v2.0.0-RC.1 // indirect
      "x.io/c" `v3.0.0+incompatible`
    )
    require()
    require(// The space is optional.
    \trequire v0.0.0-20240101000000-0123456789ab
    )
    require x.io/a v1.0.0
    """

  expect listed(text.replace("\n", each("\n", "\r\n"))) == [
    "2:9 x.io/a@v1.0.0",
    "6:3 x.io/B/v2@v2.0.0-RC.1",
    "7:4 x.io/c@v3.0.0+incompatible",
    "11:2 require@v0.0.0-20240101000000-0123456789ab",
  ]
}

test "no other directive is taken for a requirement" {
  other = each(
    "replace x.io/a => x.io/a v1.1.0",
    "replace (\nx.io/a v1.0.0 => ../fork\n)",
    "exclude x.io/a v1.0.0",
    "exclude(\nx.io/a v1.1.0\nrequire v1.1.0\n)",
    "retract [v1.0.0, v1.1.0]",
  )

  expect listed("require x.io/a v1.0.0\n{other}") == ["1:9 x.io/a@v1.0.0"]
}

test "a requirement has to be a path and a version" {
  wrong = each(
    "x.io/a",
    "v1.0.0",
    "v1.0.0 x.io/a",
    "x.io/a v1.0.0 x.io/b",
    "x.io/a v1.0.0 )",
    "x.io/a latest",
    "x.io/a 1.0.0",
    "x.io/a v",
    "x.io/a v1.x",
    "x.io/a v1.0.0.0",
    "x.io/a v1.0.0-/../../b",
    "x.io/a v1.0.0-!r!c",
    "../a v1.0.0",
    "x.io/../../a v1.0.0",
    "x.io/./a v1.0.0",
    "/a v1.0.0",
    "x.io/a/ v1.0.0",
    "x.io/!a v1.0.0",
    "x.io/a@v1.0.0/b v1.0.0",
    `x.io\a v1.0.0`,
    `"" v1.0.0`,
    `"x.io/a v1.0.0"`,
  )

  text = each("\nrequire {wrong}", "require (\n{wrong}\n)")
  expect listed(text) fails BadRequirement { file: "go.mod", line: 2, fault: :malformed }
}

expect listed("require") fails BadRequirement { line: 1, fault: :malformed, .. }

expect listed("require a v1.0.0\nrequire (\n\ta v1.1.0\n)") fails BadRequirement {
  line: 3,
  fault: :two_versions,
  ..,
}

test "whatever a line says, a requirement is where it's said to be" (before: Text, after: Text) {
  text = "{before}require x.io/a v1.0.0{after}"
  for _, found in requirements(text, "go.mod") catch _ { Map() } {
    line = text.lines()[found.position.line - 1]
    expect line[found.position.column - 1..].starts_with(found.path)
  }
}
