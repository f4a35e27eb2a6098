// Rules on an exported name that's in both versions.
import ./api { Declaration, Type }
import ./constants { Constant, constant_findings }
import ./findings { Finding }
import ./pairing { Pairing }
import ./spelling { Scope }
import ./subjects { Subject }
import ./version { declared_type }

pub fn declaration_findings(
  edit pairing: Pairing,
  subject: Subject,
  was: Declaration,
  now: Declaration,
) -> List<Finding> {
  scope = subject.before
  name = scope.instantiated(was.name)
  match (was.meaning, now.meaning) {
    (:constant(old_type, old_value), :constant(new_type, new_value)) => constant_findings(
      edit pairing,
      subject,
      Constant { type: old_type, value: old_value },
      Constant { type: new_type, value: new_value },
    )
    (:variable(old_type), :variable(new_type)) => {
      example = scope.example("var _ *{scope.spell(old_type)} = &{name}", uses: [old_type])
      subject.type_findings(edit pairing, old_type, new_type, :type_changed, example)
    }
    (:function(old_signature), :function(new_signature)) =>
      subject.signature_findings(edit pairing, old_signature, new_signature, name)
    (:function(signature), :variable(new_type)) if was.type_parameters.is_empty() => {
      old_type = Type.function(signature)
      example = function_example(scope, name, old_type)
      found = subject.type_findings(edit pairing, old_type, new_type, :no_longer_function, example)
      if found.is_empty() { [subject.finding(:compatible(:became_variable))] } else { found }
    }
    (:alias(_) | :defined(_, _), :alias(_) | :defined(_, _)) =>
      type_name_findings(edit pairing, subject, was, now)
    (:constant(_, _), _) => [
      subject.finding(:breaking(:no_longer_constant), example: scope.example("const _ = {name}")),
    ]
    (:variable(_), _) => [
      subject.finding(:breaking(:no_longer_variable), example: scope.example("_ = &{name}")),
    ]
    (:function(signature), _) => {
      example = function_example(scope, name, :function(signature))
      [subject.finding(:breaking(:no_longer_function), example: example)]
    }
    (:alias(_) | :defined(_, _), _) => [
      subject.finding(:breaking(:no_longer_type), example: scope.example("type _ = {name}")),
    ]
  }
}

fn function_example(scope: Scope, name: Str, type: Type) -> Text? {
  scope.example("f := {name}; var _ *{scope.spell(type)} = &f", uses: [type])
}

// For a defined type this only makes the pair, whose members are compared later.
fn type_name_findings(
  edit pairing: Pairing,
  subject: Subject,
  was: Declaration,
  now: Declaration,
) -> List<Finding> {
  scope = subject.before
  old_type = scope.version.resolve(declared_type(was))
  example = scope.example(
    "var _ *{scope.spell(old_type)} = new({scope.instantiated(was.name)})",
    uses: [old_type],
  )

  subject.type_findings(edit pairing, old_type, declared_type(now), :alias_changed, example)
}
