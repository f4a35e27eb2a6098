import ./golang { Target }

fn file(header: Str) -> File {
  File { path: "a.go", source: concat([header, "\n\npackage lib"]) }
}

test "the constraint is the one that the go command reads" {
  (header, tags) = each(
    ("/* A license. */\n//go:build a && !(b || a)", "a b"),
    ("//go:build a\n// +build b", "a"),
    ("// +build a,!b\n// +build c", "a b c"),
    ("/*\n//go:build a\n*/", ""),
    ("package lib\n//go:build a", ""),
    ("//go:build (a", ""),
  )

  expect read_constraint(file(header)).tags().keys().join(" ") == tags
}

test "a line may name many tags" {
  tags = List.filled_by(100, number => "t{number.zero_pad(2)}")
  (all, any) = (tags.join(" && "), tags.join(" || "))
  (line, count) = each((all, 100), (any, 1), ("({any}) && !({all})", 1), ("({any}) && {all}", 100))
  expect read_constraint(file("//go:build {line}")).fewest_tags() == copy tags[..count]
}

type Word = a | b | c | d | linux | windows

// Each step adds a word, and then joins the last two expressions with each of its operators.
data Step { word: Word, is_negated: Bool, operators: [Operator?; 2] }
type Operator = both | either | not_both

fn expression(steps: [Step]) -> Text {
  var stack = List<Text>()
  for step in steps {
    var last = "{if step.is_negated { "!" } else { "" }}{step.word.name}"
    for operator in step.operators.filter_map(operator => operator) {
      earlier = stack.pop() else break
      last = match operator {
        :both => "({earlier} && {last})"
        :either => "({earlier} || {last})"
        :not_both => "!({earlier} && {last})"
      }
    }

    stack.push(last)
  }

  stack.join(" && ")
}

test "the fewest tags are the first mix for which Go builds the file" (steps: [Step; 8]) {
  source = file("//go:build {expression(steps)}")
  mixes = ",a,b,c,d,a b,a c,a d,b c,b d,c d,a b c,a b d,a c d,b c d,a b c d".split(',')
    .map(mix => mix.words().map(tag => Text(tag)))
  expected = mixes.first_where(tags => {
    Go.read_header(source, Target { system: "linux", architecture: "amd64", tags }).is_built
  })

  on_linux = read_constraint(source).given("linux", true).given("windows", false)
  expect on_linux.fewest_tags() == expected
}
