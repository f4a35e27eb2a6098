// Build constraints for tests to generate, with a model of who can build them.

pub type Word = linux | windows | ignore | a | b | c
pub data Literal { word: Word, is_negated: Bool }

// A build constraint, which is an "or" of "and"s, or else an "and" of "or"s.
pub data Formula { groups: [[Literal; 2]; 2], is_or_of_ands: Bool }

pub fn Formula.line(self) -> Text {
  (outer, inner) = if @is_or_of_ands { (" || ", " && ") } else { (" && ", " || ") }
  @groups
    .map(group => {
      words = group.map(literal => "{if literal.is_negated { "!" } else { "" }}{literal.word.name}")
      "({words.join(inner)})"
    })
    .join(outer)
}

fn Formula.holds(self, set: [Word]) -> Bool {
  counts = @groups.map(group => group.count(literal => set.has(literal.word) != literal.is_negated))
  if @is_or_of_ands { counts.has(2) } else { not counts.has(0) }
}

// Tries each system with every mix of the tags.
pub fn Formula.has_callers(self) -> Bool {
  var callers: List<List<Word>> = [[:linux], [:windows], []]
  for tag in [Word.a, :b, :c] { callers += callers.map(set => set + [tag]) }
  callers.any(set => @holds(set))
}
