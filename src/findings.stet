// Everything that the report can say about a change.
import ./api { Position }

pub type Ruling = breaking(Breakage) | undecided(Doubt) | compatible(Allowance)

pub data Finding {
  ruling: Ruling,
  subject: Text,        // such as store.DB.Close
  position: Position?,  // in the new version, unless the subject is only in the old one
  details: List<Text> = [],
  example: Text? = none,  // Go that compiles against the old version, and not against the new
}

pub table Breakage        | headline: Str {
  removed                 | "it was removed"
  package_removed         | "the package can no longer be imported"
  package_renamed         | "the package has a new name"
  module_moved            | "the module has a new path"
  no_longer_constant      | "it's no longer a constant"
  no_longer_variable      | "it's no longer a variable"
  no_longer_function      | "it's no longer a function of the same type"
  no_longer_type          | "it's no longer a type"
  type_changed            | "its type changed"
  became_typed            | "the constant now has a type"
  value_changed           | "the constant's value changed"
  parameters_changed      | "its parameters changed"
  became_variadic         | "it gained a variadic parameter"
  results_changed         | "its results changed"
  alias_changed           | "the alias stands for another type"
  type_split              | "a type that callers can't name has become two"
  underlying_changed      | "its underlying type changed"
  field_removed           | "the field can no longer be selected"
  field_promoted          | "the field moved into an embedded struct"
  field_held_by_value     | "the field is no longer reached through a pointer"
  method_removed          | "the method can no longer be selected"
  pointer_receiver        | "the method now needs a pointer receiver"
  not_comparable          | "its values can no longer be compared"
  not_assignable          | "it no longer has the same fields as an unnamed struct"
  types_merged            | "it's now the same type as another"
  method_required         | "the method was added to an interface that outsiders can implement"
  implementer_lost        | "one of the library's types no longer implements it"
  seal_lost               | "it no longer implements another module's sealed interface"
  embedding_falls_short   | "embedding one of the library's types is no longer enough to implement it"
  type_parameters_changed | "its number of type parameters changed"
  constraint_tightened    | "a type parameter's constraint is stricter"
  type_set_narrowed       | "the interface allows fewer types"
  type_set_widened        | "the interface allows more types"
}

// Says what calling code stops compiling.
pub table account(breakage: Breakage) -> Str {
  :removed                 => "Any code that names it stops compiling."
  :package_removed         => "Any file that imports it stops compiling."
  :package_renamed         => "Files that import it without giving it a name of their own stop compiling."
  :module_moved            => "Files that import it by the old path stop compiling."
  :no_longer_constant      => "Code that uses it in a constant expression stops compiling."
  :no_longer_variable      => "Code that assigns to it or takes its address stops compiling."
  :no_longer_function      => "Code that calls it, or uses it as a value of the old type, stops compiling."
  :no_longer_type          => "Code that uses it as a type stops compiling."
  :type_changed            => "Code that uses it as a value of the old type stops compiling."
  :became_typed            => "Code that uses it as a value of any other type stops compiling."
  :value_changed           => "Code that relies on the old value, as an array length or to keep switch cases or map keys distinct, stops compiling."
  :parameters_changed      => "Code that passes the old arguments, or uses it as a function of the old type, stops compiling."
  :became_variadic         => "Ordinary calls still work, but code that uses it as a function of the old type, or to satisfy an interface, stops compiling."
  :results_changed         => "Code that uses the old results, or uses it as a function of the old type, stops compiling."
  :alias_changed           => "Code that mixes it with the type that it stood for stops compiling."
  :type_split              => "Code that passes a value of it from one of those places to the other stops compiling."
  :underlying_changed      => "Code that builds, converts or operates on it as the old kind of type stops compiling."
  :field_removed           => "Code that reads or sets it stops compiling."
  :field_promoted          => "A struct literal that names the field stops compiling."
  :field_held_by_value     => "Code that sets it in a map's element or a function's result stops compiling."
  :method_removed          => "Code that calls it, or uses the type as an interface that has it, stops compiling."
  :pointer_receiver        => "Code that uses a plain value as an interface with this method, or calls it on a map's element or a function's result, stops compiling."
  :not_comparable          => "Code that uses == on it, or uses it as a map's key, stops compiling."
  :not_assignable          => "Code that uses one of them as the other stops compiling."
  :types_merged            => "A type switch that has a case for each of them stops compiling."
  :method_required         => "Code that uses a type of its own as this interface stops compiling, until that type has the method."
  :implementer_lost        => "Code that uses that type as this interface stops compiling."
  :seal_lost               => "Code that uses it as that interface stops compiling."
  :embedding_falls_short   => "Code that implements it that way, with a type of its own, stops compiling."
  :type_parameters_changed => "Code that instantiates it as before, or uses it without type arguments, stops compiling."
  :constraint_tightened    => "Code that passes a type argument which only met the old constraint stops compiling."
  :type_set_narrowed       => "Code that uses it with a type that's no longer allowed stops compiling."
  :type_set_widened        => "Generic code that's constrained by it, and does what only the old types could do, stops compiling."
}

pub table Doubt         | headline: Str {
  module_missing        | "the module wasn't supplied"
  check_error           | "it fails to type-check"
  no_answer             | "it couldn't be type-checked"
  wrong_position        | "the source doesn't declare it where Go says"
  not_described         | "Go didn't describe it"
  nothing_to_compare    | "it has no package that callers could import"
  unknown_type          | "it depends on something that fails to type-check"
  unknown_members       | "its fields and methods depend on something that fails to type-check"
  unknown_comparability | "whether it can be compared depends on something that fails to type-check"
  unknown_implementer   | "whether one of the library's types still implements it depends on its type arguments"
  more_type_parameters  | "it has more type parameters, and calls may or may not be able to infer them"
  unknown_inference     | "a constraint is looser, and calls may have relied on it to infer type arguments"
  unknown_constraint    | "a constraint demands another method, which the types that it listed may or may not have"
  unknown_module_path   | "the other version has no go.mod, and may have another path"
  not_built             | "the file changed, but isn't built for any target that was judged"
}

pub table Allowance   | headline: Str {
  added               | "it was added"
  became_variable     | "the function is now a variable of the same type"
  became_untyped      | "the constant is now untyped"
  value_receiver      | "the method no longer needs a pointer receiver"
  tag_changed         | "the field's tag changed"
  layout_changed      | "its list of fields changed, which only matters to literals without field names"
  added_to_sealed     | "the method was added to an interface that outsiders can't implement without getting it"
  constraint_loosened | "a type parameter's constraint is looser"
}

pub fn Ruling.headline(self) -> Str {
  match self {
    :breaking(breakage) => breakage.headline
    :undecided(doubt) => doubt.headline
    :compatible(allowance) => allowance.headline
  }
}

// `found` calls a change to one of the owner's members breaking.
pub spec fn reports(found: [Finding], breakage: Breakage, owner: Str, member: Str) -> Bool {
  any finding in found {
    finding.ruling == :breaking(breakage) and finding.subject == "{owner}.{member}"
  }
}

pub spec fn includes(found: [Finding], part: [Finding]) -> Bool {
  every finding in part { found.has(finding) }
}
