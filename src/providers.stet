// Finds the library's types that have unexported methods, and says whether one has a given method.
// sealed.stet rules on what they have to keep up with.
import ./api { Method, Name, Type }
import ./defined_types { pair_subject }
import ./members { Members, members }
import ./pairing { Pairing, Place }
import ./shapes { are_identical, match_pattern }
import ./spelling { is_exported }
import ./type_sets { is_only_constraint }
import ./version { Version, declared_type, mentions_parameter }

pub data Provider { place: Place, type: Type, can_be_embedded: Bool, was: Members, now: Members }

// Each provider is listed under each of its unexported methods.
pub type Providers = Map<Name, List<Frozen<Provider>>>

// It's `maybe` if only type arguments would say, or if something failed to type-check.
pub type Answer = no | maybe | yes

pub fn providers_by_method(pairing: Pairing) -> Providers {
  before = pairing.before
  after = pairing.after
  var providers: Providers = Map()
  for pair in pairing.pairs {
    place = pair_subject(before, after, pair).place()
    type = declared_type(before.declaration(pair.name))
    is_nameable = before.public_name(pair.name) is not none
    add_provider(edit providers, pairing, place, type, pair.now, is_nameable)
  }

  // An alias such as `type Base = *base` can be embedded, though it isn't a name for `base`.
  for name, was in before.api.declarations {
    if was.meaning is not :alias(_) or not before.is_public(was) { continue }

    now = after.api.declarations.get(name) else continue
    type = before.pointee(declared_type(was))
    has_own_name = type is :named(instance) and before.public_name(instance.name) is not none
    if has_own_name or now.meaning is not (:alias(_) | :defined(_, _)) { continue }

    add_provider(
      edit providers,
      pairing,
      Place { name: before.qualified(name), position: now.position },
      type,
      after.pointee(declared_type(now)),
      is_nameable: true,
    )
  }

  for (was, now), place in pairing.sealed {
    if was is :interface(_) {
      unnamed = Place { name: "The interface in {place.name}", position: place.position }
      add_provider(edit providers, pairing, unnamed, was, now, is_nameable: false)
    }
  }

  for (was, now), place in pairing.unnamed_structs {
    unnamed = Place { name: "The struct in {place.name}", position: place.position }
    add_provider(edit providers, pairing, unnamed, was, now, is_nameable: false)
  }

  providers
}

fn add_provider(
  edit providers: Providers,
  pairing: Pairing,
  place: Place,
  type: Type,
  new_type: Type,
  is_nameable: Bool,
) {
  was = members(pairing.before, type)
  keys = was.methods.keys().filter(key => not is_exported(key))
  if keys.is_empty() { return }

  now = members(pairing.after, new_type)
  can_be_embedded = is_nameable and not is_only_constraint(pairing.before, type)
  provider = Frozen.of(Provider { place, type, can_be_embedded, was, now })
  for key in keys { providers.get_or_insert(key, []).push(provider) }
}

// Says whether a value of the type has the method, or with `by_pointer`, whether a pointer to one
// has.
pub fn offers(
  version: Version,
  members: Members,
  wanted: Method,
  by_pointer: Bool,
  any_signature: Bool = false,
) -> Answer {
  access = members.methods.get(wanted.name) else {
    return if members.is_complete { :no } else { :maybe }
  }

  if access.needs_pointer and not by_pointer { return :no }
  if any_signature { return :yes }

  a = Type.function(wanted.signature)
  b = Type.function(access.method.signature)
  if are_identical(version, a, b) { return :yes }

  is_generic = mentions_parameter(a) or mentions_parameter(b)
  if is_generic or match_pattern(version, a, b).0 == :unknown { :maybe } else { :no }
}
