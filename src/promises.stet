// The spec's two "must always" rules, and the one for removals, stated on what Go describes. Only
// claims use this, and it calls none of the code that follows types, pairs them or finds methods.
import ./api { Api, Meaning, Method, Name }
import ./findings { Finding, reports }
import ./version { is_internal }

// `found` keeps the two "must always" rules for the type called `name`.
pub spec fn keeps_promises(found: [Finding], before: Api, after: Api, name: Name) -> Bool {
  was = before.declarations.get(name) else return true
  now = after.declarations.get(name) else return true
  package = before.packages.get(name.package) else return true
  calls_additions_breaking(found, "{package.name}.{name.text}", was.meaning, now.meaning)
    and calls_moves_breaking(found, "{package.name}.{name.text}", was.meaning, now.meaning)
}

// If an interface lists just exported methods, each new one that it lists is called breaking.
pub spec fn calls_additions_breaking(
  found: [Finding],
  owner: Str,
  was: Meaning,
  now: Meaning,
) -> Bool {
  if was is :defined(:interface(earlier), _)
      and now is :defined(:interface(later), _)
      and earlier.embedded.is_empty()
      and every method in earlier.methods { method.name.package.is_empty() } {
    every method in later.methods {
      lists(earlier.methods, method.name)
        or reports(found, :method_required, owner, method.name.text)
    }
  }
}

// Each exported method whose receiver was T, and is now *T, is called breaking.
pub spec fn calls_moves_breaking(found: [Finding], owner: Str, was: Meaning, now: Meaning) -> Bool {
  if was is :defined(_, earlier)
      and now is :defined(_, later)
      and is_concrete(was)
      and is_concrete(now) {
    every a in earlier {
      every b in later {
        if a.name == b.name
            and a.name.package.is_empty()
            and not a.has_pointer_receiver
            and b.has_pointer_receiver {
          reports(found, :pointer_receiver, owner, a.name.text)
        }
      }
    }
  }
}

pub spec fn lists(methods: [Method], name: Name) -> Bool {
  any method in methods { method.name == name }
}

// It's a defined type that isn't an interface, and no method shares its name with another or with
// a field. Go reports an error if one does.
pub spec fn is_concrete(meaning: Meaning) -> Bool {
  :defined(underlying, methods) = meaning else return false
  underlying is not (:interface(_) | :parameter(_))
    and (every i in 0..methods.size {
      every j in 0..i { methods[i].name != methods[j].name }
    })
    and if underlying is :struct(fields) {
      every field in fields { not lists(methods, field.name) }
    }
}

// Both versions export a defined type by this name, with the same number of type parameters.
pub spec fn is_kept_type(before: Api, after: Api, name: Name) -> Bool {
  exports_type(before, name)
    and exports_type(after, name)
    and before.declarations[name].type_parameters.size
      == after.declarations[name].type_parameters.size
}

pub spec fn exports_type(api: Api, name: Name) -> Bool {
  exports(api, name) and api.declarations[name].meaning is :defined(_, _)
}

pub spec fn exports(api: Api, name: Name) -> Bool {
  declaration = api.declarations.get(name) else return false
  declaration.name == name and declaration.is_exported and offers_package(api, name.package)
}

// The package is one of the library's own, could be parsed, can be imported and isn't exempt.
pub spec fn offers_package(api: Api, id: Str) -> Bool {
  package = api.packages.get(id) else return false
  not id.is_empty()
    and package.is_own
    and not package.is_exempt
    and package.clause is not none
    and package.name != "main"
    and not is_internal(id)
}

// If the declaration called `name` has gone from a package that's still there, that's called
// breaking, at the place where it was.
pub spec fn calls_removal_breaking(found: [Finding], before: Api, after: Api, name: Name) -> Bool {
  if exports(before, name)
      and offers_package(after, name.package)
      and not after.declarations.has(name) {
    any finding in found {
      finding.ruling == :breaking(:removed)
        and finding.position == before.declarations[name].position
    }
  }
}
