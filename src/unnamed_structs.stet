// Rules on the promoted members of the library's unnamed structs. A change that's harmless to one
// embedded type can make another's member ambiguous, or hide it, though the fields stay the same.
import ./api { Type }
import ./fields { field_findings }
import ./findings { Finding }
import ./members { Members, members }
import ./methods { method_findings }
import ./pairing { Pairing, Place }
import ./spelling { Scope }
import ./subjects { Subject }
import ./version { Version }

pub fn unnamed_struct_findings(pairing: Pairing) -> List<Finding> {
  before = pairing.before
  after = pairing.after
  if pairing.unnamed_structs.all((both, _) => embedded(before, both.0).is_empty()) { return [] }

  // The embedded types have been compared, so this exposes nothing new.
  var scratch = copy pairing, found = List<Finding>()
  for (was, now), place in pairing.unnamed_structs {
    owner = struct_subject(before, after, place)
    var promoted = members(before, was)
    promoted.fields.retain((_, access) => access.is_promoted)
    var losses = member_losses(edit scratch, owner, was, promoted, now)
    if losses.is_empty() { continue }

    // What an embedded type has lost itself is reported of that type.
    new_parts = embedded(after, now)
    for at, part in embedded(before, was) {
      for known in member_losses(edit scratch, owner, part, members(before, part), new_parts[at]) {
        losses.retain(loss => loss.ruling != known.ruling or loss.subject != known.subject)
      }
    }

    found.append(losses)
  }

  found
}

fn embedded(version: Version, type: Type) -> List<Type> {
  :struct(fields) = type else panic("it's one of the unnamed structs")
  fields.filter(field => field.is_embedded).map(field => version.pointee(field.type))
}

fn struct_subject(before: Version, after: Version, place: Place) -> Subject {
  Subject {
    name: place.name,
    position: place.position,
    before: Scope { version: before, parameters: place.old_parameters },
    after: Scope { version: after, parameters: place.new_parameters },
    notes: ["It's a member of an unnamed struct, which callers reach through {place.name}."],
  }
}

fn member_losses(
  edit pairing: Pairing,
  owner: Subject,
  was: Type,
  old_members: Members,
  now: Type,
) -> List<Finding> {
  new_members = members(owner.after.version, now)
  found = field_findings(edit pairing, owner, was, old_members, new_members)
    + method_findings(edit pairing, owner, was, old_members, new_members)
  found.filter(finding => finding.ruling is not :compatible(_))
}
