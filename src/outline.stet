// Finds where a Go file declares names, without any help from Go, so as to check what Go says.
import ./tokens { Token }

pub type Role =
  | package
  | constant
  | variable
  | function
  | defined_type
  | alias
  | method(receiver: Text)
  | member  // a field of a struct, or a method of an interface

pub data Site { name: Text, role: Role }

// What the innermost open bracket holds.
type Bracket = group(keyword: Text) | members | other

type Outliner { tokens: List<Token>, sites: Map<Int, Site> }

// Returns each name that's declared at the top level or as a member, by its offset in `source`.
pub fn sites(source: [u8]) -> Map<Int, Site> {
  var outliner = Outliner { tokens: tokens.split(source), sites: Map() }
  var open = List<Bracket>(), starts_entry = true
  for at in 0..outliner.tokens.size {
    if starts_entry {
      match open.last() {
        none => outliner.add_declaration(at)
        some(:group(keyword)) => outliner.add_specification(at, keyword)
        some(:members) => outliner.add_members(at)
        some(:other) => {}
      }
    }

    step = outliner.depth_step(at)
    if step > 0 {
      open.push(outliner.bracket(at, is_top_level: open.is_empty()))
    }

    if step < 0 { _ = open.pop() }
    starts_entry = step > 0 or outliner.tokens[at].kind == :end
  }

  take outliner.sites
}

fn Outliner.is_at(self, at: Int, text: Str) -> Bool {
  @tokens.get(at) is some(token) and token.text == text.bytes
}

fn Outliner.word(self, at: Int) -> Text? {
  token = try @tokens.get(at)
  if token.kind == :word { token.text.utf8_lossy() } else { none }
}

fn Outliner.depth_step(self, at: Int) -> Int {
  token = @tokens[at]
  if token.kind != :symbol { return 0 }

  match token.text[0] {
    '(' | '[' | '{' => 1
    ')' | ']' | '}' => -1
    else => 0
  }
}

fn Outliner.bracket(self, at: Int, is_top_level: Bool) -> Bracket {
  keyword = @word(at - 1) else return :other
  if keyword is "struct" | "interface" { return :members }
  if is_top_level and keyword is "const" | "var" | "type" { :group(keyword) } else { :other }
}

// Returns the position that follows the bracket which closes the one at `opener`.
fn Outliner.after_brackets(self, opener: Int) -> Int {
  var depth = 0
  for at in opener..@tokens.size {
    depth += @depth_step(at)
    if depth == 0 { return at + 1 }
  }

  @tokens.size
}

fn Outliner.add(edit self, at: Int, role: Role) {
  name = @word(at) else return
  @sites[@tokens[at].offset] = Site { name, role }
}

fn Outliner.add_list(edit self, first: Int, role: Role) {
  var at = first
  while @word(at) is not none {
    @add(at, role)
    if not @is_at(at + 1, ",") { return }
    at += 2
  }
}

fn Outliner.add_declaration(edit self, at: Int) {
  keyword = @word(at) else return
  match keyword {
    "package" => @add(at + 1, :package)
    "const" | "var" | "type" => @add_specification(at + 1, keyword)
    "func" if @is_at(at + 1, "(") => @add_method(at + 1)
    "func" => @add(at + 1, :function)
    else => {}
  }
}

fn Outliner.add_specification(edit self, at: Int, keyword: Str) {
  match keyword {
    "const" => @add_list(at, :constant)
    "var" => @add_list(at, :variable)
    else => {
      after_name = if @is_at(at + 1, "[") { @after_brackets(at + 1) } else { at + 1 }
      @add(at, if @is_at(after_name, "=") { :alias } else { :defined_type })
    }
  }
}

// The receiver's type is the last word before any type parameters, as in (list *List[T]).
fn Outliner.add_method(edit self, opener: Int) {
  name_at = @after_brackets(opener)
  var receiver = ""
  for at in opener..name_at {
    if @is_at(at, "[") { break }
    if @word(at) is some(word) { receiver = word }
  }

  @add(name_at, :method(receiver))
}

// An embedded field, such as *pkg.T, is named by its type.
fn Outliner.add_members(edit self, start: Int) {
  at = if @is_at(start, "*") { start + 1 } else { start }
  if @is_at(at + 1, ".") { @add(at + 2, :member) } else { @add_list(at, :member) }
}
