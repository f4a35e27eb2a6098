// Rules on the methods of an interface. sealed.stet rules on additions to a sealed one.
import ./api { Method, Type }
import ./findings { Finding, Ruling, reports }
import ./generics { types_shift }
import ./pairing { Pairing }
import ./spelling { Scope, is_exported }
import ./subjects { Subject }
import ./type_sets { TypeSet }

// The interface in one version, and what it demands there.
pub data Side { type: Type, set: TypeSet }

// If all the old methods are known and exported, each method that's new is called breaking.
pub spec fn reports_additions(found: [Finding], owner: Str, was: TypeSet, now: TypeSet) -> Bool {
  if was.is_complete and every name, _ in was.methods { name.package.is_empty() } {
    every name, method in now.methods {
      was.methods.has(name) or reports(found, :method_required, owner, method.name.text)
    }
  }
}

pub fn interface_findings(
  edit pairing: Pairing,
  owner: Subject,
  was: Side,
  now: Side,
) -> List<Finding> {
  claim reports_additions(result, owner.name, was.set, now.set)

  pairing.note_if_sealed(was.type, now.type, owner.place())

  var found = List<Finding>()
  if not was.set.is_complete or not now.set.is_complete {
    found.push(owner.finding(:undecided(:unknown_members)))
  } else {
    found.append(type_set_findings(edit pairing, owner, was.set, now.set))
  }

  for method in was.set.sorted_methods() {
    name = method.name
    if not is_exported(name) { continue }

    if now.set.methods.get(name) is some(kept) {
      subject = method_subject(owner, owner.after, now.type, kept)
      found.append(
        subject.signature_findings(
          edit pairing,
          method.signature,
          kept.signature,
          "v.{name.text}",
          was.type,
        )
      )
    } else if now.set.is_complete {
      example = owner.before.example("_ = v.{name.text}", was.type)
      subject = method_subject(owner, owner.before, was.type, method)
      found.push(subject.finding(:breaking(:method_removed), example: example))
    }
  }

  addition_findings(owner, was, now) + found
}

// An unexported method counts too, and no outsider can even add that one.
fn addition_findings(owner: Subject, was: Side, now: Side) -> List<Finding> {
  claim reports_additions(result, owner.name, was.set, now.set)

  if was.set.is_sealed() or not was.set.is_complete { return [] }

  var found = List<Finding>()
  for name, method in now.set.methods {
    if was.set.methods.has(name) { continue }

    subject = method_subject(owner, owner.after, now.type, method)
    found.push(
      subject.finding(:breaking(:method_required), example: implementer_example(owner, was))
    )
  }

  found
}

// Callers can write generic code of their own with an interface, so even widening it breaks them.
fn type_set_findings(
  edit pairing: Pairing,
  owner: Subject,
  was: TypeSet,
  now: TypeSet,
) -> List<Finding> {
  shift = types_shift(edit pairing, owner.place(), was, now)
  if not shift.is_narrower and not shift.is_wider { return [] }

  ruling = Ruling.breaking(if shift.is_narrower { :type_set_narrowed } else { :type_set_widened })
  [owner.finding(ruling, owner.was_and_now(was.as_type(), now.as_type()))]
}

// v has the old methods and no others, as an outsider's type may.
fn implementer_example(owner: Subject, was: Side) -> Text? {
  scope = owner.before
  scope.example("var _ {scope.spell(was.type)} = v", was.set.as_type(), uses: [was.type])
}

pub fn method_subject(owner: Subject, scope: Scope, interface: Type, method: Method) -> Subject {
  is_direct = scope.version.underlying(interface) is :interface(written)
    and written.methods.any(each => each.name == method.name)

  owner.member(method.name, method.position, is_promoted: not is_direct)
}
