// Works out which build tags a file's //go:build line names, and the fewest that satisfy it.
import ./golang { Clause, File, Go }

pub type Constraint =
  | settled(Bool)
  | tag(name: Text, is_set: Bool)
  | both(Constraint, Constraint)
  | either(Constraint, Constraint)

pub fn read_constraint(file: File) -> Constraint {
  clauses = Go.read_constraint(file)
  if clauses.is_empty() { :settled(true) } else { assemble(clauses, clauses.size - 1) }
}

fn assemble(clauses: [Clause], at: Int) -> Constraint {
  match clauses[at] {
    :tag(name, is_set) => :tag(name, is_set)
    :both(left, right) => :both(assemble(clauses, left), assemble(clauses, right))
    :either(left, right) => :either(assemble(clauses, left), assemble(clauses, right))
  }
}

pub fn Constraint.tags(self) -> Set<Text> {
  match self {
    :settled(_) => Set()
    :tag(name, _) => Set.of([name])
    :both(left, right) | :either(left, right) => {
      var tags = left.tags()
      tags.add_all(right.tags())
      tags
    }
  }
}

// Returns what's left to satisfy once it's known whether `tag` is set.
pub fn Constraint.given(self, tag: Str, is_set: Bool) -> Constraint {
  match self {
    :tag(name, wanted) if name == tag => :settled(wanted == is_set)
    :settled(_) | :tag(_, _) => self
    :both(left, right) => match (left.given(tag, is_set), right.given(tag, is_set)) {
      (:settled(holds), rest) | (rest, :settled(holds)) => if holds {
        rest
      } else {
        :settled(false)
      }
      (first, second) => :both(first, second)
    }
    :either(left, right) => match (left.given(tag, is_set), right.given(tag, is_set)) {
      (:settled(holds), rest) | (rest, :settled(holds)) => if holds { :settled(true) } else { rest }
      (first, second) => :either(first, second)
    }
  }
}

// Returns the fewest tags that have to be set, sorted, or none if no tags will do. Ties go
// alphabetically. A line can name dozens, which is too many to try every mix of them.
pub fn Constraint.fewest_tags(self) -> List<Text>? {
  match self {
    :settled(holds) => if holds { [] } else { none }
    :tag(name, is_set) => if is_set { [name] } else { [] }
    :either(left, right) => fewest([left.fewest_tags(), right.fewest_tags()])
    :both(left, right) => match left.tags().intersection(right.tags()).keys().first() {
      none => ((try left.fewest_tags()) + (try right.fewest_tags())).sorted()
      some(shared) => fewest([
        @given(shared, false).fewest_tags(),
        @given(shared, true).fewest_tags().map(rest => (rest + [shared]).sorted()),
      ])
    }
  }
}

pub fn fewest(mixes: [List<Text>?]) -> List<Text>? {
  mixes.filter_map(tags => tags).min_by(tags => (tags.size, tags[..]))
}
