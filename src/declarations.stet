// Rules on an exported name that's in both versions.
import ./api { Declaration, Meaning, Type }
import ./constants { Constant, constant_findings }
import ./findings { Finding }
import ./generics { constraint_findings, count_finding }
import ./interfaces { Side, interface_findings }
import ./pairing { Pairing, has_pair, is_kept }
import ./spelling { Scope }
import ./subjects { Subject }
import ./type_sets { is_only_constraint, type_set }
import ./version { declared_type }

pub fn declaration_findings(
  edit pairing: Pairing,
  subject: Subject,
  was: Declaration,
  now: Declaration,
) -> List<Finding> {
  claim pairing.extends(old pairing)
  claim if is_kept(pairing.before, pairing.after, was.name)
      and identical(subject.before.version, pairing.before)
      and pairing.before.api.declarations.get(was.name) == was
      and pairing.after.api.declarations.get(was.name) == now {
    has_pair(pairing.pairs, was.name)
  }

  found = if not may_both_be_generic(was.meaning, now.meaning) {
    meaning_findings(edit pairing, subject, was, now)
  } else if was.type_parameters.size == now.type_parameters.size {
    constraints = constraint_findings(edit pairing, subject, was, now)
    constraints + meaning_findings(edit pairing, subject, was, now)
  } else {
    [count_finding(subject, was, now)]
  }

  // After a change of kind or of type parameters, the two types haven't been compared.
  if not found.is_empty() {
    pairing.follow_survivors(type_of(was), type_of(now), subject.place())
  }

  found
}

fn type_of(declaration: Declaration) -> Type {
  match declaration.meaning {
    :constant(type, _) | :variable(type) => type
    :function(signature) => :function(signature)
    :alias(_) | :defined(_, _) => declared_type(declaration)
  }
}

table may_both_be_generic(was: Meaning, now: Meaning) -> Bool {
  :function(_)                | :function(_)                => true
  :alias(_) or :defined(_, _) | :alias(_) or :defined(_, _) => true
  _                           | _                           => false
}

fn meaning_findings(
  edit pairing: Pairing,
  subject: Subject,
  was: Declaration,
  now: Declaration,
) -> List<Finding> {
  scope = subject.before
  name = scope.instantiated(was.name)
  match (was.meaning, now.meaning) {
    (:constant(old_type, old_value), :constant(new_type, new_value)) => constant_findings(
      edit pairing,
      subject,
      Constant { type: old_type, value: old_value },
      Constant { type: new_type, value: new_value },
    )
    (:variable(old_type), :variable(new_type)) => {
      example = scope.example("var _ *{scope.spell(old_type)} = &{name}", uses: [old_type])
      subject.type_findings(edit pairing, old_type, new_type, :type_changed, example)
    }
    (:function(old_signature), :function(new_signature)) =>
      subject.signature_findings(edit pairing, old_signature, new_signature, name)
    (:function(signature), :variable(new_type)) if was.type_parameters.is_empty() => {
      old_type = Type.function(signature)
      example = function_example(scope, name, old_type)
      found = subject.type_findings(edit pairing, old_type, new_type, :no_longer_function, example)
      if found.is_empty() { [subject.finding(:compatible(:became_variable))] } else { found }
    }
    (:alias(_) | :defined(_, _), :alias(_) | :defined(_, _)) =>
      type_name_findings(edit pairing, subject, was, now)
    (:constant(_, _), _) => [
      subject.finding(:breaking(:no_longer_constant), example: scope.example("const _ = {name}")),
    ]
    (:variable(_), _) => [
      subject.finding(:breaking(:no_longer_variable), example: scope.example("_ = &{name}")),
    ]
    (:function(signature), _) => {
      example = function_example(scope, name, :function(signature))
      [subject.finding(:breaking(:no_longer_function), example: example)]
    }
    (:alias(_) | :defined(_, _), _) => [
      subject.finding(:breaking(:no_longer_type), example: scope.example("type _ = {name}")),
    ]
  }
}

fn function_example(scope: Scope, name: Str, type: Type) -> Text? {
  scope.example("f := {name}; var _ *{scope.spell(type)} = &f", uses: [type])
}

// For a defined type this only makes the pair, whose members are compared later.
fn type_name_findings(
  edit pairing: Pairing,
  subject: Subject,
  was: Declaration,
  now: Declaration,
) -> List<Finding> {
  scope = subject.before
  old_type = scope.version.resolve(declared_type(was))
  new_type = declared_type(now)
  after = subject.after.version
  is_constraint = is_only_constraint(scope.version, old_type)

  // No value has such a type, so all that matters is what it allows.
  if is_constraint and old_type is :interface(_) and after.underlying(new_type) is :interface(_) {
    old_side = Side { type: old_type, set: type_set(scope.version, old_type) }
    new_side = Side { type: new_type, set: type_set(after, new_type) }
    return interface_findings(edit pairing, subject, old_side, new_side)
  }

  statement = "var _ *{scope.spell(old_type)} = new({scope.instantiated(was.name)})"
  example = if is_constraint { none } else { scope.example(statement, uses: [old_type]) }
  subject.type_findings(edit pairing, old_type, new_type, :alias_changed, example)
}
