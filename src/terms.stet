// Matches the types that a constraint listed with those that it lists now.
//
// Their order means nothing, and comparing two terms pairs the hidden types in them for good. So
// terms are only compared if they have the same names, or once a trial has shown them to fit best.
// The latter is a guess, which pairing.stet corrects if another use of the type says otherwise.
import ./api { Term, Type }
import ./members { members }
import ./pairing { Pair, Pairing, Place }
import ./shapes { overlay }
import ./version { Version, declared_type }

// A change may shut out some types and let in others.
pub data Shift { is_narrower: Bool = false, is_wider: Bool = false }

// An old term and a new one, with their positions. If either has a tilde, both have their
// underlying types.
data Couple { old_at: Int, new_at: Int, was: Term, now: Term }

// The positions of the old terms that are still allowed, and of the new that were allowed before.
data Matched { still_allowed: Set<Int> = Set(), already_allowed: Set<Int> = Set() }

// How far some old hidden types are from the new ones that they would be paired with.
data Distance {
  lost_members: Int = 0,    // those that are gone, or have another type
  lesser_changes: Int = 0,  // members that were added, and old names that another type now has
}

// How well the couple at some position fits. Its new term is taken if it's matched with another.
data Fit { at: Int, is_taken: Bool, distance: Distance }

pub fn terms_shift(edit pairing: Pairing, place: Place, was: [Term], now: [Term]) -> Shift {
  before = pairing.before
  after = pairing.after
  var matched = Matched {}

  // Each old term's couples with the new terms that have other names, the nearest in place first.
  var candidates = List<List<Couple>>()
  for old_at, term in was {
    var differently_named = List<Couple>()
    for new_at, other in now {
      var couple = Couple { old_at, new_at, was: term, now: other }
      if term.has_tilde or other.has_tilde {
        couple.was.type = before.underlying(term.type)
        couple.now.type = after.underlying(other.type)
      }

      if not are_namesakes(before, couple.was.type, after, couple.now.type) {
        differently_named.push(couple)
      } else if pairing.compare(couple.was.type, couple.now.type, place) == :same {
        matched.add(couple)
      }
    }

    candidates.push(differently_named.sorted_by(couple => (couple.new_at - old_at).abs()))
  }

  // A type that was only renamed has first choice.
  for is_exact in [true, false] {
    for couples in candidates {
      while matched.best(pairing, place, couples, is_exact) is some(at) {
        pairing.guess(couples[at].was.type, couples[at].now.type, place)
        matched.add(couples[at])
      }
    }
  }

  Shift {
    is_narrower: matched.still_allowed.size < was.size,
    is_wider: matched.already_allowed.size < now.size,
  }
}

fn are_namesakes(before: Version, was: Type, after: Version, now: Type) -> Bool {
  found = overlay(before, was, after, now)
  found.likeness != :different and found.leaves.all(leaf => match (leaf.left, leaf.right) {
    (:named(a), :named(b)) => a.name == b.name
      and a.arguments.size == b.arguments.size
      and every at in 0..a.arguments.size {
        are_namesakes(before, a.arguments[at], after, b.arguments[at])
      }
    (a, b) => a == b
  })
}

fn Matched.add(edit self, couple: Couple) {
  if covers(couple.now, couple.was) { @still_allowed.add(couple.old_at) }
  if covers(couple.was, couple.now) { @already_allowed.add(couple.new_at) }
}

// This is for two terms whose types match.
fn covers(wide: Term, narrow: Term) -> Bool { wide.has_tilde or not narrow.has_tilde }

// An old term with no tilde is one type, so it accounts for no more once it's still allowed.
fn Matched.would_gain(self, couple: Couple) -> Bool {
  covers(couple.now, couple.was) and not @still_allowed.has(couple.old_at)
    or couple.was.has_tilde and not @already_allowed.has(couple.new_at)
}

// Returns the position of the couple that fits best. With `is_exact`, only a perfect fit will do.
fn Matched.best(self, pairing: Pairing, place: Place, couples: [Couple], is_exact: Bool) -> Int? {
  var fits = List<Fit>()
  for at, couple in couples {
    if not @would_gain(couple) { continue }

    found = distance(pairing, place, couple) else continue
    fit = Fit { at, is_taken: @already_allowed.has(couple.new_at), distance: found }
    if fit.is_perfect() { return at }
    fits.push(fit)
  }

  if is_exact { return none }

  // A new term that's still free comes first, and of equals, the one that's nearest in place.
  fits.min_by(fit => (fit.is_taken, fit.distance.lost_members, fit.distance.lesser_changes))?.at
}

fn Fit.is_perfect(self) -> Bool { not @is_taken and @distance == Distance {} }

// Counts the differences between the hidden types that the couple would pair, and those that they
// lead to. Returns none if its types can't be the same.
fn distance(pairing: Pairing, place: Place, couple: Couple) -> Distance? {
  if overlay(pairing.before, couple.was.type, pairing.after, couple.now.type).likeness != :same {
    return none
  }

  var trial = copy pairing, found = Distance {}, at = pairing.known.size
  if trial.compare(couple.was.type, couple.now.type, place) != :same { return none }

  while at < trial.known.size {
    pair = copy trial.known.value_at(at)
    if not pair.is_by_name { found.add(edit trial, place, pair) }
    at += 1
  }

  found
}

fn Distance.add(edit self, edit trial: Pairing, place: Place, pair: Pair) {
  old_members = member_types(trial.before, declared_type(trial.before.declaration(pair.name)))
  new_members = member_types(trial.after, pair.now)
  @lesser_changes += new_members.count((key, _) => not old_members.has(key))
  for key, type in old_members {
    is_kept = new_members.get(key) is some(other) and trial.compare(type, other, place) == :same
    if not is_kept { @lost_members += 1 }
  }

  // A type whose name is still in use is likelier to be the one that has it.
  keeps_name = pair.now is :named(instance) and instance.name == pair.name
  if not keeps_name and trial.after.api.declarations.has(pair.name) { @lesser_changes += 1 }
}

// Returns the type of each member, by its name and whether it needs a pointer. The underlying type
// is there too, with no name.
fn member_types(version: Version, type: Type) -> Map<(Text, Bool), Type> {
  found = members(version, type)
  var types = Map<(Text, Bool), Type>()
  types[("", false)] = version.underlying(type)
  for name, access in found.fields { types[(name.text, false)] = access.field.type }
  for name, access in found.methods {
    types[(name.text, access.needs_pointer)] = :function(access.method.signature)
  }

  types
}
