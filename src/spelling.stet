// Writes types and short examples in Go, as a caller of the library would.
import ./api { DeclaredParameter, Field, Instance, Interface, Method, Name, Signature, Term, Type }
import ./type_sets { is_only_constraint }
import ./version { Version, parts }

// The place where Go is written: a version, and the type parameters that are in scope.
// `by_path` writes each package by its import path, which is no longer Go.
pub data Scope { version: read Version, parameters: [DeclaredParameter], by_path: Bool = false }

// Aliases are followed, so that two different types seldom look alike.
pub fn Scope.spell(self, type: Type) -> Text {
  if type is :named(instance) and instance.name.package.is_empty() { return instance.name.text }

  match @version.resolve(type) {
    :basic(name) => name
    :named(instance) => @spell_instance(instance)
    :parameter(index) => @parameter_name(index)
    :pointer(item) => "*{@spell(item)}"
    :slice(item) => "[]{@spell(item)}"
    :array(length, item) => "[{length}]{@spell(item)}"
    :map(key, value) => "map[{@spell(key)}]{@spell(value)}"
    :channel(:both, item) if @version.resolve(item) is :channel(:receive, _) =>
      "chan ({@spell(item)})"
    :channel(:both, item) => "chan {@spell(item)}"
    :channel(:send, item) => "chan<- {@spell(item)}"
    :channel(:receive, item) => "<-chan {@spell(item)}"
    :function(signature) => "func{@spell_signature(signature)}"
    :struct(fields) => braced("struct", fields.map(field => @spell_field(field)))
    :interface(interface) => @spell_interface(interface)
    :union(terms) => terms.map(term => @spell_term(term)).join(" | ")
    :invalid => "?"
  }
}

pub fn Scope.qualified(self, name: Name) -> Text { @version.qualified(name, @by_path) }

pub fn Scope.spell_method(self, method: Method) -> Text {
  "{method.name.text}{@spell_signature(method.signature)}"
}

// Returns the type parameters as they're declared, such as [K comparable, V any].
pub fn Scope.spell_parameters(self) -> Text {
  bracketed(
    List.filled_by(
      @parameters.size,
      index => "{@parameter_name(index)} {@spell(@parameters[index].constraint)}",
    )
  )
}

// Returns a generic declaration's name with the type parameters as its arguments.
pub fn Scope.instantiated(self, name: Name) -> Text {
  @qualified(name) + bracketed(List.filled_by(@parameters.size, index => @parameter_name(index)))
}

// Returns a Go function that runs `statement`, and has a variable v if `v` gives its type. Returns
// none if a caller couldn't write it, for lack of a name for one of the types that it `uses`.
pub fn Scope.example(self, statement: Str, v: read Type? = none, uses: [Type] = []) -> Text? {
  if not uses.all(type => @can_write(type)) { return none }
  if not @parameters.all(parameter => @can_write(parameter.constraint)) { return none }
  if v is some(type) and (not @can_write(type) or is_only_constraint(@version, type)) {
    return none
  }

  variable: Text = if v is some(type) { "v {@spell(type)}" } else { "" }
  "func _{@spell_parameters()}({variable}) \{ {statement} }"
}

fn Scope.can_write(self, type: Type) -> Bool {
  resolved = @version.resolve(type)
  has_public_names = match resolved {
    :named(instance) => @version.public_name(instance.name) is not none
    :struct(fields) => fields.all(field => is_exported(field.name) and not field.is_embedded)
    :interface(interface) => interface.methods.all(method => is_exported(method.name))
    :invalid => false
    else => true
  }

  has_public_names and parts(resolved).all(part => @can_write(part))
}

// This is for the name of a field or a method.
pub fn is_exported(member: Name) -> Bool { member.package.is_empty() }

fn Scope.parameter_name(self, index: Int) -> Text {
  name = @parameters[index].name
  if name == "_" { "T{index}" } else { name }
}

fn Scope.spell_instance(self, instance: Instance) -> Text {
  name = @version.public_name(instance.name) else instance.name
  @qualified(name) + bracketed(instance.arguments.map(argument => @spell(argument)))
}

fn Scope.spell_signature(self, signature: Signature) -> Text {
  var parameters = signature.parameters.map(type => @spell(type))
  if signature.is_variadic and edit parameters.last() is some(last) {
    last = "...{last.trim_prefix("[]")}"
  }

  results = signature.results.map(type => @spell(type))
  match results {
    [] => "({parameters.join(", ")})"
    [only] => "({parameters.join(", ")}) {only}"
    else => "({parameters.join(", ")}) ({results.join(", ")})"
  }
}

fn Scope.spell_field(self, field: Field) -> Text {
  name: Str = if field.is_embedded { "" } else { field.name.text }
  "{name} {@spell(field.type)} {field.tag}".trim()
}

fn Scope.spell_interface(self, interface: Interface) -> Text {
  if interface.is_comparable { return "comparable" }

  embedded = interface.embedded.map(type => @spell(type))
  braced("interface", embedded + interface.methods.map(method => @spell_method(method)))
}

fn Scope.spell_term(self, term: Term) -> Text {
  if term.has_tilde { "~{@spell(term.type)}" } else { @spell(term.type) }
}

fn braced(keyword: Str, items: [Text]) -> Text {
  if items.is_empty() { "{keyword}\{}" } else { "{keyword}\{ {items.join("; ")} }" }
}

fn bracketed(items: [Text]) -> Text {
  if items.is_empty() { "" } else { "[{items.join(", ")}]" }
}
