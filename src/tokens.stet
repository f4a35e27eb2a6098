// Splits Go source into tokens, as far as is needed to find where names are declared.

// `end` is the end of a statement: a semicolon, or a line break that Go takes for one.
pub type Kind = word | literal | symbol | end
pub data Token { kind: Kind, offset: Int, text: [u8] }

const blank = ascii_set(" \t\r")
const byte_order_mark: [u8; 3] = [0xef, 0xbb, 0xbf]

// A line that ends with one of these goes on. Go has more, but only inside functions.
const unfinished_words: List<Text> = [
  "chan", "const", "func", "import", "interface", "map", "package", "struct", "type", "var",
]

// Outside comments and literals, any byte that isn't ASCII is part of a name.
pub fn is_word_byte(byte: u8) -> Bool {
  byte is 'a'..='z' | 'A'..='Z' | '0'..='9' | '_' or byte >= 0x80
}

pub fn split(source: [u8]) -> List<Token> {
  var tokens = List<Token>()
  var at = if source.starts_with(byte_order_mark) { byte_order_mark.size } else { 0 }
  while at < source.size {
    rest = source[at..]
    (kind, size) = first_piece(rest)
    text = rest[..size]
    if kind is some(found) {
      tokens.push(Token { kind: found, offset: at, text })
    } else if text.has('\n') and tokens.last() is some(last) and can_end_statement(last) {
      tokens.push(Token { kind: :end, offset: at, text: text[..0] })
    }

    at += size
  }

  tokens
}

// Returns the kind and size of the token that `rest` starts with. A space or a comment has no kind.
fn first_piece(rest: [u8]) -> (Kind?, Int) {
  first = rest[0]
  if first == '\n' or blank.has(first) { return (none, 1) }
  if rest.starts_with("//") { return (none, rest.find_or_end('\n')) }
  if rest.starts_with("/*") { return (none, size_through(rest, 2, "*/")) }

  match first {
    '`' => (:literal, size_through(rest, 1, "`"))
    '"' | '\'' => (:literal, quoted_size(rest))
    '0'..='9' => (:literal, run_size(rest, byte => is_word_byte(byte) or byte == '.'))
    ';' => (:end, 1)
    _ if is_word_byte(first) => (:word, run_size(rest, is_word_byte))
    else => (:symbol, 1)
  }
}

fn run_size(rest: [u8], is_part: fn(u8) -> Bool) -> Int {
  rest.find_where(byte => not is_part(byte)) else rest.size
}

// A comment or a literal that's never closed runs to the end of the file.
fn size_through(rest: [u8], opener_size: Int, closer: [u8]) -> Int {
  inner_size = rest[opener_size..].find_bytes(closer) else return rest.size
  opener_size + inner_size + closer.size
}

fn quoted_size(rest: [u8]) -> Int {
  var at = 1
  while at < rest.size {
    if rest[at] == rest[0] { return at + 1 }
    at += if rest[at] == '\\' { 2 } else { 1 }
  }

  rest.size
}

fn can_end_statement(token: Token) -> Bool {
  match token.kind {
    :word => not unfinished_words.any(word => word.bytes == token.text)
    :literal => true
    :symbol => token.text[0] is ')' | ']' | '}'
    :end => false
  }
}
