// Reads the lines of a go.mod that matter here.
import ./api { Position }

// `line` is the one that has the path.
pub data GoMod { path: Text, line: Int, go_version: Text }

// `position` is that of the path.
pub data Requirement { path: Text, version: Text, position: Position }

pub table Fault | text: LogLine {
  malformed     | "a requirement has to be a module's path and a version"
  two_versions  | "this module is already required at another version"
}

pub data BadRequirement { file: Text, line: Int, fault: Fault }

// A line in a block has the block's verb.
data Directive { verb: Text, arguments: List<Word>, line: Int }
data Word { text: Text, column: Int }

// Returns none if there's no module path.
pub fn parse(text: Str) -> GoMod? {
  var path: Text? = none, line_of_path = 0, go_version = ""
  for directive in directives(text) {
    [only] = directive.arguments else continue
    if directive.verb == "module" {
      path = only.text
      line_of_path = directive.line
    }

    if directive.verb == "go" { go_version = only.text }
  }

  GoMod { path: try path, line: line_of_path, go_version }
}

// Returns each required module once, by its path. `file` is what the report calls the go.mod.
pub fn requirements(text: Str, file: Str) -> Map<Text, Requirement> {
  var required = Map<Text, Requirement>()
  for directive in directives(text) {
    if directive.verb != "require" { continue }

    line = directive.line
    found = requirement(directive, file) else fail BadRequirement { file, line, fault: :malformed }
    first = required.get_or_insert(found.path, found)
    if first.version != found.version { fail BadRequirement { file, line, fault: :two_versions } }
  }

  required
}

// Unlike `requirements`, this refuses nothing.
pub fn required_paths(text: Str) -> List<Text> {
  directives(text).filter_map(directive => {
    if directive.verb == "require" { directive.arguments.first()?.text } else { none }
  })
}

fn requirement(directive: Directive, file: Str) -> Requirement? {
  [path, version] = directive.arguments else return none
  if not is_module_path(path.text) or not is_version(version.text) { return none }

  position = Position { file, line: directive.line, column: path.column }
  Requirement { path: path.text, version: version.text, position }
}

// These two name a folder, so neither may have a `..` to leave by, or a `!` or an `@` with which to
// pass for another module.
fn is_module_path(text: Str) -> Bool {
  text.split('/').all(name => is_made_of(name, "-._~+") and not name.ends_with("."))
}

fn is_version(text: Str) -> Bool {
  rest = text.strip_prefix("v") else return false
  numbers = rest.cut('+').0.cut('-').0.split('.').list()
  is_made_of(rest, "-.+")
    and numbers.size <= 3
    and numbers.all(number => not number.is_empty() and number.bytes.all(byte => byte.is_digit()))
}

fn is_made_of(text: Str, marks: Str) -> Bool {
  not text.is_empty()
    and text.bytes.all(byte => byte.is_letter() or byte.is_digit() or marks.bytes.has(byte))
}

fn directives(text: Str) -> List<Directive> {
  var found = List<Directive>(), block: Text? = none
  for index, line in text.lines() {
    words = split(line.cut_text("//").0)
    match (block, words.map(word => word.text)) {
      (_, []) | (none, [_, "(", ")"]) => {}
      (none, [verb, "("]) => block = verb
      (none, [verb, ..]) => found.push(Directive { verb, arguments: words[1..], line: index + 1 })
      (some(_), [")"]) => block = none
      (some(verb), _) => found.push(Directive { verb, arguments: words, line: index + 1 })
    }
  }

  found
}

const spaces = ascii_set_where(byte => byte.is_space())
const separators = ascii_set_where(byte => byte.is_space() or byte is '(' | ')')

// A parenthesis is a word by itself, and needs no space beside it.
fn split(line: Str) -> List<Word> {
  var words = List<Word>(), start = line.bytes.skip(0, spaces)
  while start < line.size {
    rest = line[start..]
    size = max(rest.bytes.find_in(separators) else rest.size, 1)
    words.push(unquoted(Word { text: rest[..size], column: start + 1 }))
    start = line.bytes.skip(start + size, spaces)
  }

  words
}

fn unquoted(word: Word) -> Word {
  for quote in ["\"", "`"] {
    if word.text.strip_prefix(quote)?.strip_suffix(quote) is some(text) {
      return Word { text, column: word.column + 1 }
    }
  }

  word
}

expect parse("// module no\nmodule a/b // c\n\ngo 1.22.1\nrequire (\n\tgo v1\n)")
  == GoMod { path: "a/b", line: 2, go_version: "1.22.1" }

expect parse("module (\n\t\"a\"\n)\n") == GoMod { path: "a", line: 2, go_version: "" }
expect parse("go 1.22") is none
