// Finds types that callers could tell apart in the old version, and can't in the new.
import ./api { Name, Type }
import ./defined_types { pair_subject }
import ./findings { Finding }
import ./pairing { Pair, Pairing }
import ./shapes { match_pattern, overlay }
import ./type_sets { is_only_constraint }
import ./version { Version, declared_type }

pub fn merge_findings(pairing: Pairing) -> List<Finding> {
  var found = List<Finding>(), by_target = Map<Name, List<Pair>>()

  aliased = names_in_aliases(pairing.before)
  nameable = pairing.pairs.filter(pair => can_be_a_case(pairing.before, pair.name, aliased))

  // A type that kept its name comes first, so that the one that became an alias gets the blame.
  for pair in nameable.sorted_by(pair => not keeps_its_name(pair)) {
    match pair.now {
      :invalid => {}
      _ if drops_a_parameter(pairing, pair) => {
        subject = pair_subject(pairing.before, pairing.after, pair)
        found.push(subject.finding(:breaking(:types_merged), [
          "The other is itself, with another type argument.",
        ]))
      }
      :named(target) if keeps_its_name(pair) or not target.name.package.is_empty() => {
        edit earlier = by_target.get_or_insert(target.name, [])
        if earlier.first_where(other => may_be_same(pairing.after, other.now, pair.now))
            is some(other) {
          found.push(merged_with_pair(pairing, pair, other))
        }

        earlier.push(pair)
      }
      else => found.push(merged_with_unnamed(pairing, pair))
    }
  }

  found
}

// After `type A = *a; type B = *b`, a type switch can tell the two hidden types apart.
fn names_in_aliases(version: Version) -> Set<Name> {
  var pending = List<Type>()
  for _, declaration in version.api.declarations {
    if declaration.meaning is :alias(target) and version.is_public(declaration) {
      pending.push(target)
    }
  }

  var names = Set<Name>(), seen = Set<Type>()
  while pending.pop() is some(type) {
    if seen.has(type) { continue }

    seen.add(type)
    for leaf in overlay(version, type, version, type).leaves {
      :named(instance) = leaf.left else continue
      names.add(instance.name)
      pending.extend(instance.arguments)
    }
  }

  names
}

fn can_be_a_case(before: Version, name: Name, aliased: Set<Name>) -> Bool {
  (before.public_name(name) is not none or aliased.has(name))
    and not is_only_constraint(before, declared_type(before.declaration(name)))
}

fn keeps_its_name(pair: Pair) -> Bool { pair.now is :named(target) and target.name == pair.name }

fn drops_a_parameter(pairing: Pairing, pair: Pair) -> Bool {
  (_, mentioned) = match_pattern(pairing.after, pair.now, pair.now)
  Set.of(mentioned.map(((index, _)) => index)).size
    < pairing.before.declaration(pair.name).type_parameters.size
}

// List[T] and List[int] are the same type for some T, and so are Pair[T, int] and Pair[int, T].
// This errs towards yes, since it lets a parameter stand for another type each time.
fn may_be_same(version: Version, left: Type, right: Type) -> Bool {
  a = version.resolve(left)
  b = version.resolve(right)
  match (a, b) {
    (:parameter(_), _) | (_, :parameter(_)) => true
    (:named(x), :named(y)) => x.name == y.name
      and every at in 0..x.arguments.size { may_be_same(version, x.arguments[at], y.arguments[at]) }
    else => match_pattern(version, a, b).0 == :same or match_pattern(version, b, a).0 == :same
  }
}

fn merged_with_pair(pairing: Pairing, pair: Pair, other: Pair) -> Finding {
  subject = pair_subject(pairing.before, pairing.after, pair)
  other_subject = pair_subject(pairing.before, pairing.after, other)
  is_generic =
    not subject.before.parameters.is_empty() or not other_subject.before.parameters.is_empty()
  is_hidden = pairing.before.public_name(other.name) is none
  subject.finding(
    :breaking(:types_merged),
    ["The other is {other_subject.name}."],
    if is_generic or is_hidden { none } else { type_switch(pairing, pair, other_subject.name) },
  )
}

// Callers could always write int, []string or error for themselves.
fn merged_with_unnamed(pairing: Pairing, pair: Pair) -> Finding {
  subject = pair_subject(pairing.before, pairing.after, pair)
  other = subject.after.spell(pair.now)
  subject.finding(
    :breaking(:types_merged),
    ["The other is {other}."],
    if pair.now is :basic(_) | :named(_) { type_switch(pairing, pair, other) } else { none },
  )
}

fn type_switch(pairing: Pairing, pair: Pair, other: Str) -> Text? {
  scope = pair_subject(pairing.before, pairing.after, pair).before
  type = declared_type(pairing.before.declaration(pair.name))
  scope.example("switch any(nil).(type) \{ case {scope.spell(type)}, {other}: }", uses: [type])
}
