// One version of a library, with the means to follow its aliases and type arguments.
import ./api {
  Api, Declaration, Field, Instance, Interface, Meaning, Method, Name, Signature, Term, Type,
}
import ./promises { exports_type }

pub type Version {
  pub readonly api: Api,

  // What callers can write for each defined type: its own name, or else an exported alias.
  // A type that isn't here is *hidden*. Callers may still be handed its values.
  public_names: Map<Name, Name>,
}

pub fn Version.new(take api: Api) -> Version {
  claim identical(result.api, old api)
  claim every name, _ in result.api.declarations {
    if exports_type(result.api, name) { result.is_own_name(name) }
  }

  var version = Version { api, public_names: Map() }, public_names = Map<Name, Name>()
  for name, declaration in version.api.declarations {
    invariant every done, _ in version.api.declarations {
      if exports_type(version.api, done) and not _rest.has(done) { public_names.get(done) == done }
    }

    if not version.is_public(declaration) { continue }
    if declaration.meaning is :defined(_, _) { public_names[name] = name }
    if declaration.meaning is :alias(target)
        and version.resolve(target) is :named(instance)
        and instance.arguments == own_arguments(declaration)
        and not public_names.has(instance.name) {
      public_names[instance.name] = name
    }
  }

  version.public_names = public_names
  version
}

pub fn Version.declaration(self, name: Name) -> read Declaration { @api.declarations[name] }

pub fn Version.public_name(self, defined: Name) -> read Name? { @public_names.get(defined) }

pub spec fn Version.is_own_name(self, defined: Name) -> Bool {
  @public_names.get(defined) == defined
}

// Returns what a named type is declared as.
pub spec fn Version.meaning(self, type: Type) -> Meaning? {
  :named(instance) = type else return none
  (try @api.declarations.get(instance.name)).meaning
}

// Returns whether code in another module can import the package.
pub fn Version.is_importable(self, id: Str) -> Bool {
  @api.packages[id].name != "main" and not is_internal(id)
}

// Code that imports an exempt package isn't a caller, so the package is as good as internal.
pub fn Version.is_promised(self, id: Str) -> Bool {
  @is_importable(id) and not @api.packages[id].is_exempt
}

pub fn is_internal(id: Str) -> Bool { id.split('/').has("internal") }

expect ["./internal", "./a/internal/b", "internal/abi"].all(id => is_internal(id))
expect not [".", "./a", "./internals", "./a_internal/b"].any(id => is_internal(id))

pub fn Version.is_public(self, declaration: Declaration) -> Bool {
  package = declaration.name.package
  package.is_empty() or (declaration.is_exported and @is_promised(package))
}

pub fn Version.is_own(self, name: Name) -> Bool { @api.packages.get(name.package)?.is_own == true }

// Returns the name with its package's, as in lib.T, or else with its package's import path.
pub fn Version.qualified(self, name: Name, by_path: Bool = false) -> Text {
  if name.package.is_empty() { return name.text }

  // With no go.mod, the library's top package has no import path to speak of.
  package = @api.packages[name.package]
  uses_path = by_path and package.import_path != "."
  "{if uses_path { package.import_path } else { package.name }}.{name.text}"
}

// Follows aliases until the outermost type isn't one.
pub fn Version.resolve(self, type: Type) -> Type {
  claim if @meaning(type) is not some(:alias(_)) { result == type }

  :named(instance) = type else return type
  :alias(target) = @declaration(instance.name).meaning else return type
  @resolve(substitute(target, instance.arguments))
}

pub fn Version.underlying(self, type: Type) -> Type {
  claim if @meaning(type) is some(:defined(written, _)) { has_same_names(written, result) }

  resolved = @resolve(type)
  :named(instance) = resolved else return resolved
  :defined(underlying, _) = @declaration(instance.name).meaning else panic("it was resolved")
  substitute(underlying, instance.arguments)
}

// Returns what the type points to, or else the type itself, with aliases followed.
pub fn Version.pointee(self, type: Type) -> Type {
  resolved = @resolve(type)
  if resolved is :pointer(item) { @resolve(item) } else { resolved }
}

// Returns the methods that are declared with this type as their receiver.
pub fn Version.declared_methods(self, type: Type) -> List<Method> {
  claim if @meaning(type) is some(:defined(_, written)) { are_same_methods(written, result) }

  :named(instance) = @resolve(type) else return []
  :defined(_, methods) = @declaration(instance.name).meaning else panic("it was resolved")
  methods.map(method => substitute_method(method, instance.arguments))
}

pub fn own_arguments(declaration: Declaration) -> List<Type> {
  List.filled_by(declaration.type_parameters.size, index => Type.parameter(index))
}

// Returns a declared type as its own methods see it, such as List[T].
pub fn declared_type(declaration: Declaration) -> Type {
  :named(Instance { name: declaration.name, arguments: own_arguments(declaration) })
}

// Returns the types that are written directly inside `type`.
pub fn parts(type: Type) -> List<Type> {
  match type {
    :basic(_) | :parameter(_) | :invalid => []
    :named(instance) => instance.arguments
    :pointer(item) | :slice(item) | :array(_, item) | :channel(_, item) => [item]
    :map(key, value) => [key, value]
    :function(signature) => signature.parameters + signature.results
    :struct(fields) => fields.map(field => field.type)
    :interface(interface) =>
      interface.methods.map(method => Type.function(method.signature)) + interface.embedded
    :union(terms) => terms.map(term => term.type)
  }
}

pub fn mentions_parameter(type: Type) -> Bool {
  type is :parameter(_) or parts(type).any(part => mentions_parameter(part))
}

// `b` is a struct or an interface just if `a` is, and has the same fields or methods.
pub spec fn has_same_names(a: Type, b: Type) -> Bool {
  match (a, b) {
    (:parameter(_), _) => true
    (:struct(x), :struct(y)) => x.size == y.size
      and every at in 0..x.size { x[at].name == y[at].name }
    (:interface(x), :interface(y)) =>
      are_same_methods(x.methods, y.methods) and x.embedded.size == y.embedded.size
    (:struct(_) | :interface(_), _) | (_, :struct(_) | :interface(_)) => false
    else => true
  }
}

// Only their signatures may differ.
pub spec fn are_same_methods(a: [Method], b: [Method]) -> Bool {
  a.size == b.size and every at in 0..a.size {
    a[at].name == b[at].name and a[at].has_pointer_receiver == b[at].has_pointer_receiver
  }
}

// Replaces each type parameter with its argument.
pub fn substitute(type: Type, arguments: [Type]) -> Type {
  claim has_same_names(type, result)

  if arguments.is_empty() { return type }

  match type {
    :basic(_) | :invalid => type
    :parameter(index) => arguments[index]
    :named(instance) => :named(Instance {
      name: instance.name,
      arguments: substitute_all(instance.arguments, arguments),
    })
    :pointer(item) => :pointer(substitute(item, arguments))
    :slice(item) => :slice(substitute(item, arguments))
    :array(length, item) => :array(length, substitute(item, arguments))
    :map(key, value) => :map(substitute(key, arguments), substitute(value, arguments))
    :channel(direction, item) => :channel(direction, substitute(item, arguments))
    :function(signature) => :function(substitute_signature(signature, arguments))
    :struct(fields) =>
      :struct(fields.map(field => Field { ..field, type: substitute(field.type, arguments) }))
    :interface(interface) => :interface(Interface {
      methods: interface.methods.map(method => substitute_method(method, arguments)),
      embedded: substitute_all(interface.embedded, arguments),
      is_comparable: interface.is_comparable,
    })
    :union(terms) =>
      :union(terms.map(term => Term { ..term, type: substitute(term.type, arguments) }))
  }
}

fn substitute_all(types: [Type], arguments: [Type]) -> List<Type> {
  claim result.size == types.size

  types.map(type => substitute(type, arguments))
}

fn substitute_signature(signature: Signature, arguments: [Type]) -> Signature {
  Signature {
    parameters: substitute_all(signature.parameters, arguments),
    results: substitute_all(signature.results, arguments),
    is_variadic: signature.is_variadic,
  }
}

fn substitute_method(method: Method, arguments: [Type]) -> Method {
  claim result.name == method.name and result.has_pointer_receiver == method.has_pointer_receiver

  Method { ..method, signature: substitute_signature(method.signature, arguments) }
}
