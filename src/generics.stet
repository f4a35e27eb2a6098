// Rules on type parameters, and on interfaces that list types.
import ./api { Declaration, DeclaredParameter, Term, Type }
import ./comparability { allows_only_comparable }
import ./findings { Finding, Ruling }
import ./pairing { Pairing, Place }
import ./spelling { Scope, is_exported }
import ./subjects { Subject }
import ./terms { Shift, terms_shift }
import ./type_sets { TypeSet, type_set }
import ./version { mentions_parameter }

// This is for two functions, or two types, that don't have the same number of type parameters.
pub fn count_finding(subject: Subject, was: Declaration, now: Declaration) -> Finding {
  details = parameter_details(subject)
  if was.meaning is :function(a)
      and now.meaning is :function(b)
      and 0 < was.type_parameters.size < now.type_parameters.size
      and (a.parameters.size, a.results.size) == (b.parameters.size, b.results.size) {
    return subject.finding(:undecided(:more_type_parameters), details)
  }

  subject.finding(:breaking(:type_parameters_changed), details, instantiation(subject.before, was))
}

// Type parameters are matched by position, so they can be renamed.
pub fn constraint_findings(
  edit pairing: Pairing,
  subject: Subject,
  was: Declaration,
  now: Declaration,
) -> List<Finding> {
  require was.type_parameters.size == now.type_parameters.size

  var rulings = List<Ruling>()
  for at, parameter in was.type_parameters {
    ruling = constraint_ruling(
      edit pairing,
      subject.place(),
      parameter.constraint,
      now.type_parameters[at].constraint,
      is_inferred: was.meaning is :function(_),
    )

    if ruling is some(found) { rulings.push_unique(found) }
  }

  if rulings.is_empty() { return [] }

  // A named constraint may be what changed, so the constraints are spelled out.
  old_parameters = spelled_out(subject.before)
  new_parameters = spelled_out(subject.after)
  old_scope = Scope { version: subject.before.version, parameters: old_parameters }
  new_scope = Scope { version: subject.after.version, parameters: new_parameters }
  details = parameter_details(Subject { ..subject, before: old_scope, after: new_scope })
  rulings.map(
    ruling => subject.finding(
      ruling,
      details,
      if ruling is :breaking(_) { instantiation(old_scope, was) } else { none },
    )
  )
}

fn constraint_ruling(
  edit pairing: Pairing,
  place: Place,
  old_type: Type,
  new_type: Type,
  is_inferred: Bool,
) -> Ruling? {
  was = type_set(pairing.before, old_type)
  now = type_set(pairing.after, new_type)
  if not was.is_complete or not now.is_complete { return :undecided(:unknown_type) }

  pairing.note_if_sealed(pairing.before.resolve(old_type), pairing.after.resolve(new_type), place)
  shift = types_shift(edit pairing, place, was, now)
  if shift.is_narrower { return :breaking(:constraint_tightened) }

  for method in now.sorted_methods() {
    old_method = was.methods.get(method.name) else {
      if was.is_sealed() { continue }  // sealed.stet rules on it.

      // A term such as ~int lets in a caller's own type, which needn't have the method.
      return if was.terms?.any(term => term.has_tilde) else true {
        :breaking(:constraint_tightened)
      } else {
        :undecided(:unknown_constraint)
      }
    }

    if not is_exported(method.name) { continue }

    match pairing.compare(:function(old_method.signature), :function(method.signature), place) {
      :same => {}
      :unknown => return :undecided(:unknown_type)
      :split(_) | :different => return :breaking(:constraint_tightened)
    }
  }

  dropped = was.methods.values().filter(method => not now.methods.has(method.name))
  guided_inference = dropped.any(method => mentions_parameter(:function(method.signature)))
    or shift.is_wider and was.terms is some(terms) and guide_inference(terms)

  if is_inferred and guided_inference { return :undecided(:unknown_inference) }

  is_looser = shift.is_wider or dropped.any(method => is_exported(method.name))
  if is_looser { :compatible(:constraint_loosened) } else { none }
}

// Go can infer a type argument from a constraint's only type, and E from S in [S ~[]E].
fn guide_inference(terms: [Term]) -> Bool {
  terms.size == 1 and not terms[0].has_tilde or terms.any(term => mentions_parameter(term.type))
}

// Compares the types that two interfaces allow, leaving their methods aside.
pub fn types_shift(edit pairing: Pairing, place: Place, was: TypeSet, now: TypeSet) -> Shift {
  listed = match (was.terms, now.terms) {
    (none, none) => Shift {}
    (none, some(_)) => Shift { is_narrower: true }
    (some(_), none) => Shift { is_wider: true }
    (some(old_terms), some(new_terms)) => terms_shift(edit pairing, place, old_terms, new_terms)
  }

  Shift {
    is_narrower: listed.is_narrower
      or now.is_comparable and not allows_only_comparable(pairing.before, was),
    is_wider: listed.is_wider
      or was.is_comparable and not allows_only_comparable(pairing.after, now),
  }
}

fn spelled_out(scope: Scope) -> List<DeclaredParameter> {
  scope.parameters.map(parameter => DeclaredParameter {
    name: parameter.name,
    constraint: type_set(scope.version, parameter.constraint).as_type(),
  })
}

fn parameter_details(subject: Subject) -> List<Text> {
  subject.contrast(
    scope => subject.name + scope.spell_parameters(),
    scope => subject.name + scope.spell_parameters(),
  )
}

fn instantiation(scope: Scope, was: Declaration) -> Text? {
  name = scope.instantiated(was.name)
  scope.example(if was.meaning is :function(_) { "_ = {name}" } else { "type _ = {name}" })
}
