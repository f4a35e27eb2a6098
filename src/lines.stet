// Looks up a line and a column in a file's bytes.

pub type Lines { pub readonly source: [u8], starts: List<Int> }
  claim every index in 0..@starts.size { is_line_start(@source, @starts[index], index + 1) }

// The line numbered `line`, counting from 1, starts at `offset`.
pub spec fn is_line_start(source: [u8], offset: Int, line: Int) -> Bool {
  0 <= offset <= source.size
    and (offset == 0 or source[offset - 1] == '\n')
    and source[..offset].count(byte => byte == '\n') == line - 1
}

pub fn Lines.new(source: [u8]) -> Lines {
  claim result.source == source

  var starts: List<Int> = [0]
  for at, byte in source {
    invariant starts.size == source[..at].count(each => each == '\n') + 1

    if byte == '\n' { starts.push(at + 1) }
  }

  Lines { source, starts }
}

// Returns the offset of a line and a column, provided that `name` is spelled there.
pub fn Lines.find(self, line: Int, column: Int, name: [u8]) -> Int? {
  claim if result is some(offset) {
    column >= 1
      and is_line_start(@source, offset - (column - 1), line)
      and not @source[offset - (column - 1)..offset].has('\n')
      and @source[offset..].starts_with(name)
  }

  if line < 1 or column < 1 { return none }

  start = try @starts.get(line - 1)
  before = try @source[start..].slice(0, column - 1)
  offset = start + before.size
  if not before.has('\n') and @source[offset..].starts_with(name) { offset } else { none }
}
