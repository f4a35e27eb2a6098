// Rules on a defined type of the old version, and the type that stands for it in the new one.
import ./api { Type }
import ./comparability { comparability, is_always_comparable }
import ./fields { field_findings, layout_findings }
import ./findings { Finding }
import ./interfaces { Side, interface_findings, reports_additions }
import ./members { members }
import ./methods { method_findings, reports_pointer_moves }
import ./pairing { Pair, Pairing, is_kept, is_named }
import ./promises { keeps_promises }
import ./spelling { Scope }
import ./subjects { Subject }
import ./type_sets { is_only_constraint, type_set }
import ./version { Version, declared_type }

pub fn pair_findings(edit pairing: Pairing, pair: Pair) -> List<Finding> {
  spec old_version = (old pairing).before
  spec new_version = (old pairing).after
  spec old_type = declared_type(old_version.declaration(pair.name))
  spec name = pair_subject(old_version, new_version, pair).name
  claim match (old_version.underlying(old_type), new_version.underlying(pair.now)) {
    (:interface(_), :interface(_)) => reports_additions(
      result,
      name,
      type_set(old_version, old_type),
      type_set(new_version, pair.now),
    )
    (:interface(_), _) | (_, :interface(_)) => true
    else => reports_pointer_moves(
      result,
      name,
      members(old_version, old_type),
      members(new_version, pair.now),
    )
  }

  claim if is_kept(old_version, new_version, pair.name) and is_named(pair.now, pair.name) {
    keeps_promises(result, old_version.api, new_version.api, pair.name)
  }

  claim pairing.extends(old pairing)

  before = pairing.before
  after = pairing.after
  owner = pair_subject(before, after, pair)
  was = declared_type(before.declaration(pair.name))
  old_underlying = before.underlying(was)
  new_underlying = after.underlying(pair.now)
  if old_underlying is :interface(_) and new_underlying is :interface(_) {
    old_side = Side { type: was, set: type_set(before, was) }
    new_side = Side { type: pair.now, set: type_set(after, pair.now) }
    return interface_findings(edit pairing, owner, old_side, new_side)
  }

  if old_underlying is :interface(_) or new_underlying is :interface(_) {
    return underlying_findings(edit pairing, owner, was, pair.now)
  }

  old_members = members(before, was)
  new_members = members(after, pair.now)
  var found = List<Finding>()
  if (old_underlying, new_underlying) is (:struct(old_fields), :struct(new_fields)) {
    if not old_members.is_complete or not new_members.is_complete {
      found.push(owner.finding(:undecided(:unknown_members)))
    }

    found.append(field_findings(edit pairing, owner, was, old_members, new_members))
    found.append(layout_findings(owner, old_fields, new_fields))
    found.append(comparability_findings(owner, was, pair.now))
  } else {
    found.append(underlying_findings(edit pairing, owner, was, pair.now))
  }

  found + method_findings(edit pairing, owner, was, old_members, new_members)
}

// A type is called what callers called it, and is located where that name is declared now.
pub fn pair_subject(before: Version, after: Version, pair: Pair) -> Subject {
  was = before.declaration(pair.name)
  scope = Scope { version: before, parameters: was.type_parameters }
  new_scope = Scope { version: after, parameters: was.type_parameters }
  if before.public_name(pair.name) is some(name) {
    position = after.api.declarations.get(name)?.position else before.declaration(name).position
    return Subject { name: scope.qualified(name), position, before: scope, after: new_scope }
  }

  var position = was.position
  var notes: List<Text> = ["Callers can't name this type, but reach it through {pair.met_at}."]
  if pair.now is :named(instance) {
    if instance.name == pair.name {
      position = after.declaration(instance.name).position
    } else {
      notes.push("In its place there's now {new_scope.spell(pair.now)}.")
    }
  }

  Subject { name: scope.qualified(pair.name), position, before: scope, after: new_scope, notes }
}

fn underlying_findings(
  edit pairing: Pairing,
  owner: Subject,
  was: Type,
  now: Type,
) -> List<Finding> {
  scope = owner.before
  underlying = scope.version.underlying(was)
  conversion = scope.example("_ = (*{scope.spell(underlying)})(&v)", was, uses: [underlying])
  new_underlying = owner.after.version.underlying(now)
  owner.type_findings(edit pairing, underlying, new_underlying, :underlying_changed, conversion)
}

// Unexported fields count here, though nowhere else.
fn comparability_findings(owner: Subject, old_type: Type, new_type: Type) -> List<Finding> {
  scope = owner.before
  was = comparability(scope.version, old_type)
  now = comparability(owner.after.version, new_type)
  if was.is_ruled_out { return [] }

  is_lost = now.is_ruled_out or now.needs.any(index => {
    not was.needs.has(index) and not is_always_comparable(scope, index)
  })

  if not is_lost and now.is_known { return [] }
  if not is_lost or not was.is_known { return [owner.finding(:undecided(:unknown_comparability))] }

  always_was = was.needs.all(index => is_always_comparable(scope, index))
  example = if always_was { scope.example("_ = v == v", old_type) } else { none }
  [owner.finding(:breaking(:not_comparable), example: example)]
}
