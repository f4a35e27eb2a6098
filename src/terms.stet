// Matches the types that a constraint listed with those that it lists now.
//
// Their order means nothing, and comparing two terms pairs the hidden types in them for good. So
// terms are only compared if they have the same names, or once a trial has shown them to fit best.
import ./api { Term, Type }
import ./members { members }
import ./pairing { Pair, Pairing, Place }
import ./shapes { overlay }
import ./version { Version, declared_type }

// A change may shut out some types and let in others.
pub data Shift { is_narrower: Bool = false, is_wider: Bool = false }

// An old term and a new one, with their positions. If either has a tilde, both have their
// underlying types.
data Couple { old_at: Int, new_at: Int, was: Term, now: Term }

// The positions of the old terms that are still allowed, and of the new that were allowed before.
data Matched { kept: Set<Int> = Set(), familiar: Set<Int> = Set() }

pub fn terms_shift(edit pairing: Pairing, place: Place, was: [Term], now: [Term]) -> Shift {
  before = pairing.before
  after = pairing.after
  var matched = Matched {}, strangers = List<List<Couple>>()
  for old_at, term in was {
    var others = List<Couple>()
    for new_at, other in now {
      var couple = Couple { old_at, new_at, was: term, now: other }
      if term.has_tilde or other.has_tilde {
        couple.was.type = before.underlying(term.type)
        couple.now.type = after.underlying(other.type)
      }

      if not are_namesakes(before, couple.was.type, after, couple.now.type) {
        others.push(couple)
      } else if pairing.compare(couple.was.type, couple.now.type, place) == :same {
        matched.add(couple)
      }
    }

    strangers.push(others.sorted_by(couple => (couple.new_at - old_at).abs()))
  }

  // A type that was only renamed has first choice.
  for is_exact in [true, false] {
    for couples in strangers {
      while matched.best(pairing, place, couples, is_exact) is some(at) {
        pairing.guess(couples[at].was.type, couples[at].now.type, place)
        matched.add(couples[at])
      }
    }
  }

  Shift { is_narrower: matched.kept.size < was.size, is_wider: matched.familiar.size < now.size }
}

fn are_namesakes(before: Version, was: Type, after: Version, now: Type) -> Bool {
  found = overlay(before, was, after, now)
  found.likeness != :different and found.leaves.all(leaf => match (leaf.left, leaf.right) {
    (:named(a), :named(b)) => a.name == b.name
      and a.arguments.size == b.arguments.size
      and every at in 0..a.arguments.size {
        are_namesakes(before, a.arguments[at], after, b.arguments[at])
      }
    (a, b) => a == b
  })
}

fn Matched.add(edit self, couple: Couple) {
  if covers(couple.now, couple.was) { @kept.add(couple.old_at) }
  if covers(couple.was, couple.now) { @familiar.add(couple.new_at) }
}

// This is for two terms whose types match.
fn covers(wide: Term, narrow: Term) -> Bool { wide.has_tilde or not narrow.has_tilde }

// An old term with no tilde is one type, so it accounts for no more once it's kept.
fn Matched.would_gain(self, couple: Couple) -> Bool {
  covers(couple.now, couple.was) and not @kept.has(couple.old_at)
    or couple.was.has_tilde and not @familiar.has(couple.new_at)
}

// How far some old types are from the new ones that they're paired with. Losses matter more.
data Distance { losses: Int = 0, others: Int = 0 }

// Returns the position of the couple that fits best. A new term that's still free comes first.
fn Matched.best(self, pairing: Pairing, place: Place, couples: [Couple], is_exact: Bool) -> Int? {
  var fits = List<(Bool, Int, Int, Int)>()
  for at, couple in couples {
    if not @would_gain(couple) { continue }

    found = distance(pairing, place, couple) else continue
    is_taken = @familiar.has(couple.new_at)
    if not is_taken and found == Distance {} { return at }
    fits.push((is_taken, found.losses, found.others, at))
  }

  if is_exact { none } else { fits.min()?.3 }
}

// Counts the differences between the hidden types that the couple would pair, and those that they
// lead to. Returns none if its types can't be the same.
fn distance(pairing: Pairing, place: Place, couple: Couple) -> Distance? {
  if overlay(pairing.before, couple.was.type, pairing.after, couple.now.type).likeness != :same {
    return none
  }

  var trial = copy pairing, found = Distance {}, at = pairing.known.size
  if trial.compare(couple.was.type, couple.now.type, place) != :same { return none }

  while at < trial.known.size {
    pair = copy trial.known.value_at(at)
    if not pair.is_by_name { found.add(edit trial, place, pair) }
    at += 1
  }

  found
}

fn Distance.add(edit self, edit trial: Pairing, place: Place, pair: Pair) {
  old_members = member_types(trial.before, declared_type(trial.before.declaration(pair.name)))
  new_members = member_types(trial.after, pair.now)
  @others += new_members.count((key, _) => not old_members.has(key))
  for key, type in old_members {
    is_kept = new_members.get(key) is some(other) and trial.compare(type, other, place) == :same
    if not is_kept { @losses += 1 }
  }

  // A type whose name is still in use is likelier to be the one that has it.
  keeps_name = pair.now is :named(instance) and instance.name == pair.name
  if not keeps_name and trial.after.api.declarations.has(pair.name) { @others += 1 }
}

// Returns the type of each member, by its name and whether it needs a pointer. The underlying type
// is there too, with no name.
fn member_types(version: Version, type: Type) -> Map<(Text, Bool), Type> {
  found = members(version, type)
  var types = Map<(Text, Bool), Type>()
  types[("", false)] = version.underlying(type)
  for name, access in found.fields { types[(name.text, false)] = access.field.type }
  for name, access in found.methods {
    types[(name.text, access.needs_pointer)] = :function(access.method.signature)
  }

  types
}
