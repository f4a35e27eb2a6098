// Rules on the methods of a type that isn't an interface.
import ./api { Type }
import ./findings { Finding, reports }
import ./members { MethodAccess, Members }
import ./pairing { Pairing }
import ./spelling { is_exported }
import ./subjects { Subject }

// Each exported method that a plain value had, and that now needs a pointer, is called breaking.
pub spec fn reports_pointer_moves(
  found: [Finding],
  owner: Str,
  was: Members,
  now: Members,
) -> Bool {
  every name, old_access in was.methods {
    if name.package.is_empty()
        and not old_access.needs_pointer
        and now.methods.get(name) is some(new_access)
        and new_access.needs_pointer {
      reports(found, :pointer_receiver, owner, new_access.method.name.text)
    }
  }
}

// `v` is the type in the old version.
pub fn method_findings(
  edit pairing: Pairing,
  owner: Subject,
  v: Type,
  was: Members,
  now: Members,
) -> List<Finding> {
  claim reports_pointer_moves(result, owner.name, was, now)

  var found = List<Finding>()
  receivers = [v]
  for name, old_access in was.methods {
    if not is_exported(name) { continue }

    if now.methods.get(name) is some(new_access) {
      found.append(
        method_subject(owner, new_access).signature_findings(
          edit pairing,
          old_access.method.signature,
          new_access.method.signature,
          "v.{name.text}",
          v,
        )
      )
    } else if now.is_complete {
      example = owner.before.example("_ = (*{owner.before.spell(v)}).{name.text}", uses: receivers)
      subject = method_subject(owner, old_access)
      found.push(subject.finding(:breaking(:method_removed), example: example))
    }
  }

  for name, access in now.methods {
    if is_exported(name) and was.is_complete and not was.methods.has(name) {
      found.push(method_subject(owner, access).finding(:compatible(:added)))
    }
  }

  receiver_findings(owner, v, was, now) + found
}

fn receiver_findings(owner: Subject, v: Type, was: Members, now: Members) -> List<Finding> {
  claim reports_pointer_moves(result, owner.name, was, now)

  var found = List<Finding>()
  for name, old_access in was.methods {
    new_access = now.methods.get(name) else continue
    if not is_exported(name) or old_access.needs_pointer == new_access.needs_pointer { continue }

    subject = method_subject(owner, new_access)
    found.push(
      if new_access.needs_pointer {
        subject.finding(:breaking(:pointer_receiver), example: value_example(owner, v, old_access))
      } else {
        subject.finding(:compatible(:value_receiver))
      }
    )
  }

  found
}

fn value_example(owner: Subject, v: Type, access: MethodAccess) -> Text? {
  statement = "var _ interface\{ {owner.before.spell_method(access.method)} } = v"
  owner.before.example(statement, v, uses: [:function(access.method.signature)])
}

fn method_subject(owner: Subject, access: MethodAccess) -> Subject {
  owner.member(access.method.name, access.method.position, access.is_promoted)
}
