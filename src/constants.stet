// Rules on a constant that's in both versions.
import ./api { Type, Value }
import ./findings { Finding }
import ./pairing { Pairing }
import ./subjects { Subject }

pub data Constant { type: Type, value: Value? }

pub fn constant_findings(
  edit pairing: Pairing,
  subject: Subject,
  was: Constant,
  now: Constant,
) -> List<Finding> {
  (some(old_value), some(new_value)) =
    (was.value, now.value) else return [subject.finding(:undecided(:unknown_type))]

  var found = type_findings(edit pairing, subject, was.type, now.type, old_value)
  if old_value.exact != new_value.exact and found.all(finding => finding.ruling is :compatible(_)) {
    keys = "_ = map[bool]int\{false: 0, {subject.name} == {old_value.exact}: 1}"
    found.push(
      subject.finding(
        :breaking(:value_changed),
        ["was: {old_value.short}", "now: {new_value.short}"],
        if is_modest(old_value) { subject.before.example(keys) } else { none },
      )
    )
  }

  found
}

fn type_findings(
  edit pairing: Pairing,
  subject: Subject,
  was: Type,
  now: Type,
  value: Value,
) -> List<Finding> {
  scope = subject.before
  name = subject.name
  details = subject.was_and_now(was, now)
  old_default = default_type(was)
  new_default = default_type(now)

  if old_default is some(basic) {
    if now == was { return [] }
    if now == :invalid { return [subject.finding(:undecided(:unknown_type), details)] }

    (breakage, statement) = if new_default is none {
      (findings.Breakage.became_typed, "type mine {basic}; const _ mine = {name}")
    } else {
      (findings.Breakage.type_changed, "v := {name}; var _ {basic} = v")
    }

    example = if is_modest(value) { scope.example(statement) } else { none }
    return [subject.finding(:breaking(breakage), details, example)]
  }

  // Nothing can mix with these to give another type, so every use means what it did.
  if new_default is some(basic) and scope.version.resolve(was) == :basic(basic) {
    if basic is "bool" | "string" {
      return [subject.finding(:compatible(:became_untyped), details)]
    }

    example = if basic == "complex128" {
      scope.example("v := real({name}) + 0i; var _ float64 = v")
    } else {
      scope.example("v := {name} + 0i; var _ {basic} = v")
    }

    return [subject.finding(:breaking(:type_changed), details, example)]
  }

  example = scope.example("v := {name}; var _ {scope.spell(was)} = v", uses: [was])
  subject.type_findings(edit pairing, was, now, :type_changed, example)
}

// Returns the type that an untyped constant takes in `v := c`, or none for a typed one.
fn default_type(type: Type) -> Text? {
  :basic(name) = type else return none
  kind = try name.strip_prefix("untyped ")
  match kind {
    "rune" => "int32"
    "float" => "float64"
    "complex" => "complex128"
    else => kind
  }
}

// A longer value would make an example hard to read, and might not fit its default type.
fn is_modest(value: Value) -> Bool {
  value.exact.size <= if value.exact.starts_with("\"") { 40 } else { 9 }
}
