// Reads the two lines of a go.mod that matter here.

// `line` is the one that has the path.
pub data GoMod { path: Text, line: Int, go_version: Text }

// Returns none if there's no module path.
pub fn parse(text: Str) -> GoMod? {
  var path: Text? = none, line_of_path = 0, go_version = "", block = ""
  for index, line in text.lines() {
    words = "{block} {line.cut_text("//").0}".words().map(word => Text(word.trim_chars(quotes)))
    match words {
      [directive, "("] => block = directive
      [_, ")"] => block = ""
      ["module", found] => {
        path = found
        line_of_path = index + 1
      }
      ["go", found] => go_version = found
      else => {}
    }
  }

  GoMod { path: try path, line: line_of_path, go_version }
}

const quotes = ascii_set("\"`")

expect parse("// module no\nmodule a/b // c\n\ngo 1.22.1\nrequire (\n\tgo v1\n)")
  == GoMod { path: "a/b", line: 2, go_version: "1.22.1" }

expect parse("module (\n\t\"a\"\n)\n") == GoMod { path: "a", line: 2, go_version: "" }
expect parse("go 1.22") is none
