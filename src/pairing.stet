// Decides which type in the new version stands for each named type in the old one.
//
// A type that callers can name stands for whatever that name means now. A hidden type can be
// renamed without their noticing, so it takes up to three steps:
// 1. It's paired with the type that's first found in its place. In a constraint's list, where place
//    means nothing, terms.stet *guesses* which that is.
// 2. If another type is found in its place later, it has been split, which is breaking. But that
//    later use may show that the first pair was the wrong one, and then a *correction* is noted.
// 3. If there are corrections, the versions are compared once more, with a `second_try` that pairs
//    those types as corrected from the start. Only that try's findings count.
//
// Comparing two types only pairs the named types in them. Each pair's members are compared later,
// and once, which is how recursive types come to an end.
import ./api { DeclaredParameter, Instance, Name, Position, Type }
import ./promises { is_kept_type }
import ./shapes { Leaf, Likeness, match_pattern, overlay, worse }
import ./type_sets { type_set }
import ./version { Version, declared_type, mentions_parameter, own_arguments }

// `now` is in terms of the old type's own type parameters.
pub data Pair {
  name: Name,
  now: Type,
  met_at: Text,  // the declaration where it was first met
  is_by_name: Bool,
}

// The declaration or member that's being compared, and the type parameters that are in scope there.
pub data Place {
  name: Text,
  position: Position?,
  old_parameters: List<DeclaredParameter> = [],
  new_parameters: List<DeclaredParameter> = [],
}

pub type Pairing {
  pub readonly before: read Version,
  pub readonly after: read Version,
  pub readonly known: Map<Name, Pair> = Map(),

  // The pairs whose values callers can get hold of, in the order that they were found.
  pub readonly pairs: List<Pair> = [],
  exposed: Set<Name> = Set(),

  // Each sealed interface that callers can meet, in the old version and the new.
  pub readonly sealed: Map<(Type, Type), Place> = Map(),

  // The same for each unnamed struct.
  pub readonly unnamed_structs: Map<(Type, Type), Place> = Map(),

  // The hidden types whose pair is only a guess.
  guessed: Set<Name> = Set(),

  // The new name that each of some hidden types should have been paired with. The corrections that
  // this try notes are the ones that the second is given.
  noted_corrections: Map<Name, Name> = Map(),
  given_corrections: Map<Name, Name> = Map(),
}
  // A type that's declared in both versions is only ever paired with itself.
  claim every name, pair in @known { pair.name == name and is_faithful(@before, @after, pair) }
  claim every pair in @pairs { is_faithful(@before, @after, pair) }

  claim every name in @exposed { has_pair(@pairs, name) }
  claim every method {
    @extends(old self) and every name, _ in old @known { @known.has(name) }
  }

pub spec fn is_faithful(before: Version, after: Version, pair: Pair) -> Bool {
  if is_kept(before, after, pair.name) { is_named(pair.now, pair.name) }
}

pub spec fn has_pair(pairs: [Pair], name: Name) -> Bool {
  any pair in pairs { pair.name == name }
}

// Both versions export a defined type by this name, and callers know it by that name.
pub spec fn is_kept(before: Version, after: Version, name: Name) -> Bool {
  is_kept_type(before.api, after.api, name) and before.is_own_name(name)
}

pub spec fn is_named(type: Type, name: Name) -> Bool {
  type is :named(instance) and instance.name == name
}

// The versions are the same, and pairs have only been added, at the end.
pub spec fn Pairing.extends(self, earlier: Pairing) -> Bool {
  identical(@before, earlier.before)
    and identical(@after, earlier.after)
    and @pairs.size >= earlier.pairs.size
    and every at in 0..earlier.pairs.size { @pairs[at] == earlier.pairs[at] }
}

pub fn Pairing.new(before: Version, after: Version) -> Pairing { Pairing { before, after } }

// Returns a fresh pairing that starts from this one's corrections, or none if it has none.
pub fn Pairing.second_try(self) -> Pairing? {
  claim if result is some(second) {
    identical(second.before, @before) and identical(second.after, @after)
  }

  if @noted_corrections.is_empty() { return none }

  Pairing { before: @before, after: @after, given_corrections: @noted_corrections }
}

// Returns whether the new version's `now` is, to callers, the old version's `was`.
pub fn Pairing.compare(edit self, was: Type, now: Type, place: Place) -> Likeness {
  // Two types are only the same if each named type in the old one will have its members compared.
  // The exception is a hidden struct that's a pointer parameter.
  claim if result == :same {
    every leaf in overlay(@before, was, @after, now).leaves {
      if leaf.left is :named(instance) and not leaf.is_pointer_parameter {
        has_pair(@pairs, instance.name)
      }
    }
  }

  claim if was is :named(instance)
      and is_kept(@before, @after, instance.name)
      and is_named(now, instance.name) {
    has_pair(@pairs, instance.name)
  }

  found = overlay(@before, was, @after, now)
  if found.likeness == :different { return :different }

  for (left, right) in found.interfaces { @note_if_sealed(left, right, place) }
  for both in found.structs { @unnamed_structs[both] = place }

  var likeness = found.likeness
  for leaf in found.leaves {
    if leaf.left is :named(instance) {
      likeness = worse(likeness, @compare_named(instance, leaf.right, place))
      if not @is_out_of_reach(instance.name, leaf) { @expose(instance.name, place) }
    } else if leaf.left != leaf.right {
      likeness = :different
    }
  }

  likeness
}

// This is for two types that could be the same, though nothing says that they are.
pub fn Pairing.guess(edit self, was: Type, now: Type, place: Place) {
  count = @known.size
  _ = @compare(was, now, place)
  @guessed.extend(@known.keys()[count..])
}

// This is for two types that differ. Callers can still reach the named types that both mention,
// so those have to be compared too.
pub fn Pairing.follow_survivors(edit self, was: Type, now: Type, place: Place) {
  survivors = overlay(@after, now, @after, now).leaves
  for leaf in overlay(@before, was, @before, was).leaves {
    :named(instance) = leaf.left else continue
    if @is_out_of_reach(instance.name, leaf) { continue }

    kept = survivors.first_where(each => each.left is :named(found) and found.name == instance.name)
      else continue

    _ = @compare(leaf.left, kept.left, place)
  }
}

// Given `type Option func(*config)`, callers can neither make a *config nor write a function that
// receives one. So the fields and methods of config are the library's own business.
fn Pairing.is_out_of_reach(self, name: Name, leaf: Leaf) -> Bool {
  leaf.is_pointer_parameter
    and @before.public_name(name) is none
    and @before.underlying(leaf.left) is :struct(_)
}

fn Pairing.expose(edit self, name: Name, place: Place) {
  claim if (old @known).has(name) { has_pair(@pairs, name) }

  if @exposed.has(name) { return }

  pair = @known.get(name) else return
  @pairs.push(Pair { ..pair, met_at: place.name })
  @exposed.add(name)
}

// The last place wins. For a named interface that's its own declaration, since pairs come last.
pub fn Pairing.note_if_sealed(edit self, was: Type, now: Type, place: Place) {
  if type_set(@before, was).is_sealed() { @sealed[(copy was, copy now)] = place }
}

fn Pairing.compare_named(edit self, was: Instance, now: Type, place: Place) -> Likeness {
  claim if result == :same or is_kept(@before, @after, was.name) { @known.has(was.name) }

  if not @known.has(was.name) {
    is_by_name = @given_corrections.has(was.name) or @before.public_name(was.name) is not none
    partner = if is_by_name { @namesake(was.name) } else { @stand_in(was, now) }
    pair = Pair {
      name: was.name,
      now: partner else return :different,
      met_at: place.name,
      is_by_name,
    }

    @known[was.name] = pair
  }

  pair = @known[was.name]
  (outer, bindings) = match_pattern(@after, pair.now, now)
  if outer == :different {
    :named(found) = now else return :different
    if pair.is_by_name or pair.now is :named(first) and first.name == found.name {
      return :different
    }

    if @is_correction(was.name, found.name) { @noted_corrections[was.name] = found.name }

    hidden = @before.qualified(was.name)
    return :split("What was {hidden} is one type here, and another in {pair.met_at}.")
  }

  var likeness = outer
  for (index, argument) in bindings {
    likeness = worse(likeness, @compare(was.arguments[index], argument, place))
  }

  likeness
}

// A hidden type was paired with one type, and `found` has now turned up in its place. Returns
// whether that would be the better pair.
fn Pairing.is_correction(self, hidden: Name, found: Name) -> Bool {
  // Its own name beats any other, so that a split is blamed on the place that changed.
  if found == hidden { return true }

  // A real use beats a guess, and there may be no split at all. Of real uses, the first stands.
  @guessed.has(hidden) and not @noted_corrections.has(hidden)
}

fn Pairing.namesake(self, name: Name) -> Type? {
  public = @before.public_name(name) else @given_corrections.get(name) else name
  now = try @after.api.declarations.get(
    if @after.api.declarations.has(public) { public } else { name }
  )
  is_type = now.meaning is :alias(_) | :defined(_, _)
  if is_type and now.type_parameters.size == @before.declaration(name).type_parameters.size {
    @after.resolve(declared_type(now))
  } else {
    none
  }
}

fn Pairing.stand_in(self, was: Instance, now: Type) -> Type? {
  :named(found) = now else return none
  if was.arguments.is_empty() {
    return if mentions_parameter(now) { none } else { now }
  }

  if was.arguments.size != found.arguments.size { return none }

  :named(Instance { name: found.name, arguments: own_arguments(@before.declaration(was.name)) })
}
