// Rules on the fields of a struct.
import ./api { Field, Type }
import ./findings { Finding }
import ./members { FieldAccess, Members }
import ./pairing { Pairing }
import ./spelling { is_exported }
import ./subjects { Subject }

// `v` is the type in the old version.
pub fn field_findings(
  edit pairing: Pairing,
  owner: Subject,
  v: Type,
  was: Members,
  now: Members,
) -> List<Finding> {
  var found = List<Finding>()
  for name, old_access in was.fields {
    if not is_exported(name) { continue }

    if now.fields.get(name) is some(new_access) {
      found.append(
        kept_field_findings(
          edit pairing,
          field_subject(owner, new_access),
          v,
          old_access,
          new_access,
        )
      )
    } else if now.is_complete {
      example = owner.before.example("_ = &v.{name.text}", v)
      found.push(
        field_subject(owner, old_access).finding(:breaking(:field_removed), example: example)
      )
    }
  }

  for name, access in now.fields {
    if is_exported(name) and was.is_complete and not was.fields.has(name) {
      found.push(field_subject(owner, access).finding(:compatible(:added)))
    }
  }

  found
}

fn kept_field_findings(
  edit pairing: Pairing,
  subject: Subject,
  v: Type,
  was: FieldAccess,
  now: FieldAccess,
) -> List<Finding> {
  scope = subject.before
  name = was.field.name.text
  type = was.field.type
  pointer = scope.example("var _ *{scope.spell(type)} = &v.{name}", v, uses: [type])
  var found = subject.type_findings(edit pairing, type, now.field.type, :type_changed, pointer)

  if now.is_promoted and not was.is_promoted {
    example = scope.example("_ = {scope.spell(v)}\{{name}: v.{name}}", v)
    found.push(subject.finding(:breaking(:field_promoted), example: example))
  }

  if was.is_indirect and not now.is_indirect {
    example = scope.example("m := map[int]{scope.spell(v)}\{}; m[0].{name} = v.{name}", v)
    found.push(subject.finding(:breaking(:field_held_by_value), example: example))
  }

  if was.field.tag != now.field.tag {
    details: List<Text> = ["was: {shown_tag(was.field)}", "now: {shown_tag(now.field)}"]
    found.push(subject.finding(:compatible(:tag_changed), details))
  }

  found
}

// Go's own compatibility promise leaves out literals without field names, and go vet warns of
// them. They're only possible if every field is exported, and then the author may want to know.
pub fn layout_findings(owner: Subject, was: [Field], now: [Field]) -> List<Finding> {
  old_names = was.map(field => field.name.text)
  new_names = now.map(field => field.name.text)
  allowed_literals = not was.is_empty() and was.all(field => is_exported(field.name))
  kept = Set.of(new_names)
  if not allowed_literals or old_names == new_names or not old_names.all(name => kept.has(name)) {
    return []
  }

  [
    owner.finding(:compatible(:layout_changed), [
      "was: {old_names.join(", ")}",
      "now: {new_names.join(", ")}",
    ]),
  ]
}

fn shown_tag(field: Field) -> Str {
  if field.tag.is_empty() { "no tag" } else { field.tag }
}

fn field_subject(owner: Subject, access: FieldAccess) -> Subject {
  owner.member(access.field.name, access.field.position, access.is_promoted)
}
