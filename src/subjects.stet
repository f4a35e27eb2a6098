// The thing that's being compared, with what's needed to word a finding about it.
import ./api { Name, Position, Signature, Type }
import ./findings { Breakage, Finding, Ruling }
import ./pairing { Pairing, Place }
import ./spelling { Scope }

pub data Subject {
  name: Text,
  position: Position?,
  before: Scope,
  after: Scope,
  notes: List<Text> = [],  // added to each finding's details
}

// A promoted member may be declared in another module, so it's located by the type that offers it.
pub fn Subject.member(self, member: Name, position: Position?, is_promoted: Bool) -> Subject {
  var subject = Subject { ..self, name: "{@name}.{member.text}" }
  at = position else return subject
  if is_promoted {
    subject.notes.push("It comes by embedding from {at.file}:{at.line}:{at.column}.")
  } else {
    subject.position = at
  }

  subject
}

pub fn Subject.place(self) -> Place {
  Place {
    name: @name,
    position: @position,
    old_parameters: @before.parameters,
    new_parameters: @after.parameters,
  }
}

pub fn Subject.finding(
  self,
  ruling: Ruling,
  take details: List<Text> = [],
  take example: Text? = none,
) -> Finding {
  Finding { ruling, subject: @name, position: @position, details: details + @notes, example }
}

pub fn Subject.was_and_now(self, was: Type, now: Type) -> List<Text> {
  @contrast(scope => scope.spell(was), scope => scope.spell(now))
}

// Two packages may have one name, so if the lines would read the same, they get import paths.
pub fn Subject.contrast(self, was: fn(Scope) -> Text, now: fn(Scope) -> Text) -> List<Text> {
  by_path = was(@before) == now(@after)
  ["was: {was(Scope { ..@before, by_path })}", "now: {now(Scope { ..@after, by_path })}"]
}

// Returns the finding, if any, for two types that have to be the same.
pub fn Subject.type_findings(
  self,
  edit pairing: Pairing,
  was: Type,
  now: Type,
  breakage: Breakage,
  example: Text?,
) -> List<Finding> {
  match pairing.compare(was, now, @place()) {
    :same => []
    :unknown => [@finding(:undecided(:unknown_type), @was_and_now(was, now))]
    :split(note) => [@finding(:breaking(:type_split), @was_and_now(was, now) + [note])]
    :different => {
      pairing.follow_survivors(was, now, @place())
      [@finding(:breaking(breakage), @was_and_now(was, now), example)]
    }
  }
}

// `callee` is the function or method as a caller writes it, perhaps with a variable of type `v`.
pub fn Subject.signature_findings(
  self,
  edit pairing: Pairing,
  was: Signature,
  now: Signature,
  callee: Str,
  v: read Type? = none,
) -> List<Finding> {
  type = Type.function(was)
  if pairing.compare(type, :function(now), @place()) == :same { return [] }

  breakage = @signature_breakage(edit pairing, was, now)
  example = @before.example("var _ {@before.spell(type)} = {callee}", v, uses: [type])
  @type_findings(edit pairing, type, :function(now), breakage, example)
}

fn Subject.signature_breakage(
  self,
  edit pairing: Pairing,
  was: Signature,
  now: Signature,
) -> Breakage {
  old_parameters = Type.function(Signature { ..was, results: [] })
  new_parameters = Type.function(Signature { ..now, results: [] })
  if pairing.compare(old_parameters, new_parameters, @place()) != :different {
    return :results_changed
  }

  if now.is_variadic and not was.is_variadic {
    fixed = Signature {
      ..now,
      parameters: now.parameters[..now.parameters.size - 1],
      is_variadic: false,
    }

    if pairing.compare(:function(was), :function(fixed), @place()) != :different {
      return :became_variadic
    }
  }

  :parameters_changed
}
