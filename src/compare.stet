// Matches two versions of a library, and rules on each difference.
import ./api { Declaration, Name, Package }
import ./declarations { declaration_findings }
import ./defined_types { pair_findings }
import ./findings { Finding, includes }
import ./merges { merge_findings }
import ./pairing { Pairing, has_pair, is_kept }
import ./promises { calls_removal_breaking, exports, keeps_promises, offers_package }
import ./sealed { sealed_findings }
import ./spelling { Scope }
import ./subjects { Subject }
import ./twins { twin_findings }
import ./unnamed_structs { unnamed_struct_findings }
import ./version { Version }

pub fn compare(before: Version, after: Version) -> List<Finding> {
  claim every name, _ in before.api.declarations {
    if is_kept(before, after, name) { keeps_promises(result, before.api, after.api, name) }
  }

  claim every name, _ in before.api.declarations {
    calls_removal_breaking(result, before.api, after.api, name)
  }

  claim any package_findings returned found { includes(result, found) }
  claim any change_findings(pairing) returned found {
    identical(pairing.before, before)
      and identical(pairing.after, after)
      and includes(result, found)
  }

  var pairing = Pairing(before, after)
  var changes = change_findings(edit pairing)

  // The first try may show that it paired a hidden type wrongly.
  if pairing.second_try() is some(corrected) {
    var second = copy corrected
    changes = change_findings(edit second)
  }

  package_findings(before, after) + changes + additions(before, after)
}

fn change_findings(edit pairing: Pairing) -> List<Finding> {
  spec old_version = (old pairing).before
  spec new_version = (old pairing).after
  claim every name, _ in old_version.api.declarations {
    if is_kept(old_version, new_version, name) {
      keeps_promises(result, old_version.api, new_version.api, name)
    }
  }

  claim every name, _ in old_version.api.declarations {
    calls_removal_breaking(result, old_version.api, new_version.api, name)
  }

  // Every type that has been exposed is compared, even if that was by comparing another.
  claim every pair in pairing.pairs { pair_findings(pair: pair) returned _ }

  // No finding is dropped.
  claim every declaration_findings returned found { includes(result, found) }
  claim every pair_findings returned found { includes(result, found) }
  claim any merge_findings returned found { includes(result, found) }
  claim any twin_findings returned found { includes(result, found) }
  claim any unnamed_struct_findings returned found { includes(result, found) }
  claim any sealed_findings returned found { includes(result, found) }
  claim pairing.extends(old pairing)

  before = pairing.before
  after = pairing.after
  var found = List<Finding>()
  names = exported_names(before, after)
  for at, name in names {
    invariant every done in names[..at] {
      calls_removal_breaking(found, before.api, after.api, done)
    }

    invariant every done in names[..at] {
      if is_kept(before, after, done) { has_pair(pairing.pairs, done) }
    }

    invariant every declaration_findings returned part { includes(found, part) }
    invariant pairing.extends(old pairing)

    was = before.declaration(name)
    now = after.api.declarations.get(name) else {
      found.push(removal(before, was))
      continue
    }

    scope = Scope { version: before, parameters: was.type_parameters }
    subject = Subject {
      name: scope.qualified(name),
      position: now.position,
      before: scope,
      after: Scope { version: after, parameters: now.type_parameters },
    }

    found.append(declaration_findings(edit pairing, subject, was, now))
  }

  // Comparing one pair may make more, but each type is paired only once.
  var compared = 0
  while compared < pairing.pairs.size {
    invariant 0 <= compared <= pairing.pairs.size
    invariant every name in names { calls_removal_breaking(found, before.api, after.api, name) }
    invariant every name in names {
      if is_kept(before, after, name) { has_pair(pairing.pairs, name) }
    }

    invariant every at in 0..compared {
      if is_kept(before, after, pairing.pairs[at].name) {
        keeps_promises(found, before.api, after.api, pairing.pairs[at].name)
      }
    }

    invariant every at in 0..compared { pair_findings(pair: pairing.pairs[at]) returned _ }
    invariant every declaration_findings returned part { includes(found, part) }
    invariant every pair_findings returned part { includes(found, part) }
    invariant pairing.extends(old pairing)

    found.append(pair_findings(edit pairing, copy pairing.pairs[compared]))
    compared += 1
  }

  // Each of those types has a pair, and every pair has now been compared.
  prove every name in names {
    if is_kept(before, after, name) { keeps_promises(found, before.api, after.api, name) }
  }

  found + joint_findings(pairing)
}

// These each depend on several types, so they wait until all have been paired.
fn joint_findings(pairing: Pairing) -> List<Finding> {
  claim any merge_findings returned found { includes(result, found) }
  claim any twin_findings returned found { includes(result, found) }
  claim any unnamed_struct_findings returned found { includes(result, found) }
  claim any sealed_findings returned found { includes(result, found) }

  merge_findings(pairing)
    + twin_findings(pairing)
    + unnamed_struct_findings(pairing)
    + sealed_findings(pairing)
}

fn additions(before: Version, after: Version) -> List<Finding> {
  var found = List<Finding>()
  for name in exported_names(after, before) {
    if before.api.declarations.has(name) { continue }

    found.push(Finding {
      ruling: :compatible(:added),
      subject: after.qualified(name),
      position: after.declaration(name).position,
    })
  }

  found
}

// A package that couldn't be parsed has no name, so it isn't taken for a command.
fn public_package(version: Version, id: Str) -> read Package? {
  package = try version.api.packages.get(id)
  if package.is_own and version.is_promised(id) { package } else { none }
}

fn public_package_ids(version: Version) -> List<Text> {
  version.api.packages.keys().filter(id => public_package(version, id) is not none).sorted()
}

fn package_findings(before: Version, after: Version) -> List<Finding> {
  var found = List<Finding>()

  // This is to catch a folder that holds no library, so a skipped package counts.
  if not before.api.packages.any((id, package) => package.is_own and before.is_importable(id)) {
    found.push(Finding {
      ruling: :undecided(:nothing_to_compare),
      subject: "the old version",
      position: none,
    })
  }

  for id in public_package_ids(before) {
    was = before.api.packages[id]
    if was.clause is none { continue }

    now = public_package(after, id) else {
      found.push(Finding {
        ruling: :breaking(:package_removed),
        subject: was.import_path,
        position: was.clause,
      })

      continue
    }

    if now.clause is not none and now.name != was.name {
      found.push(Finding {
        ruling: :breaking(:package_renamed),
        subject: was.import_path,
        position: now.clause,
        details: ["was: package {was.name}", "now: package {now.name}"],
      })
    }
  }

  for id in public_package_ids(after) {
    now = after.api.packages[id]
    if public_package(before, id) is none and now.clause is not none {
      found.push(Finding {
        ruling: :compatible(:added),
        subject: now.import_path,
        position: now.clause,
      })
    }
  }

  found
}

// Returns what `version` exports from the packages that can be compared with `other`'s. They're
// sorted by name, so that it makes no difference which file a declaration is in.
fn exported_names(version: Version, other: Version) -> List<Name> {
  claim every name, _ in version.api.declarations {
    if exports(version.api, name) and offers_package(other.api, name.package) { result.has(name) }
  }

  claim every name in result { not version.api.packages[name.package].is_exempt }

  version.api.declarations.keys()
    .filter(name => {
      version.declaration(name).is_exported
        and public_package(version, name.package)?.clause is not none
        and public_package(other, name.package)?.clause is not none
    })
    .sorted_by(name => (name.package[..], name.text[..]))
}

fn removal(before: Version, was: Declaration) -> Finding {
  scope = Scope { version: before, parameters: was.type_parameters }
  name = scope.instantiated(was.name)
  Finding {
    ruling: :breaking(:removed),
    subject: scope.qualified(was.name),
    position: was.position,
    example: scope.example(match was.meaning {
      :constant(_, _) => "const _ = {name}"
      :variable(_) | :function(_) => "_ = {name}"
      :alias(_) | :defined(_, _) => "type _ = {name}"
    }),
  }
}
