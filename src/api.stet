// What Go's type checker says about one version of a library.
//
// This is only what the source declares. Aliases, embedded types and type arguments are left as
// they were written, for the rest of the program to follow. A signature has no parameter names,
// so renaming a parameter can't change a ruling.

// Lines and columns count from 1, and columns count bytes.
pub data Position { file: Text, line: Int, column: Int }

// `package` is a package's id. It's empty for a predeclared name, and for an exported field or
// method, which is the same name whichever package declares it.
pub data Name { package: Text, text: Text }

pub type Type =
  | basic(Text)
  | named(Instance)
  | parameter(Int)  // a position in the enclosing declaration's type parameters
  | pointer(Type)
  | slice(Type)
  | array(length: Int, item: Type)
  | map(key: Type, value: Type)
  | channel(direction: Direction, item: Type)
  | function(Signature)
  | struct(List<Field>)
  | interface(Interface)
  | union(List<Term>)
  | invalid  // The type checker couldn't work it out.

pub data Instance { name: Name, arguments: List<Type> }
pub type Direction = both | send | receive

// The last parameter of a variadic function is a slice.
pub data Signature { parameters: List<Type>, results: List<Type>, is_variadic: Bool }

// The tag is a quoted Go string, or empty.
pub data Field { name: Name, type: Type, is_embedded: Bool, tag: Text, position: Position? }

pub data Method {
  name: Name,
  signature: Signature,
  has_pointer_receiver: Bool,
  position: Position?,
}

// `is_comparable` marks the predeclared `comparable` itself, and not what embeds it.
pub data Interface { methods: List<Method>, embedded: List<Type>, is_comparable: Bool }

pub data Term { has_tilde: Bool, type: Type }
pub data DeclaredParameter { name: Text, constraint: Type }

// `exact` is a Go expression, and equal values have the same one. `short` is for people.
pub data Value { exact: Text, short: Text }

pub type Meaning =
  | constant(type: Type, value: Value?)
  | variable(Type)
  | function(Signature)
  | alias(Type)
  | defined(underlying: Type, methods: List<Method>)

// Only what Go predeclares has no position.
pub data Declaration {
  name: Name,
  is_exported: Bool,
  position: Position?,
  type_parameters: List<DeclaredParameter>,
  meaning: Meaning,
}

// Whether a package type-checks, along with all that it imports. The worst that applies is given.
// A missing module isn't one of Go's errors.
pub type Health =
  | sound
  | lacks_import  // Each error may be due to an import that wasn't supplied.
  | failing
  | lacks_own_name  // It fails on any target that builds the same files of the library.

// `clause` is where the package's name is declared. A package that couldn't be parsed has none,
// and nothing is known about its name or its declarations.
pub data Package {
  import_path: Text,
  name: Text,
  is_own: Bool,
  is_exempt: Bool,  // as in its SourcePackage
  clause: Position?,
  health: Health,
}

pub data CheckError { position: Position?, message: Text }

// `declarations` has the exported ones of the library's own packages, and each type that those
// mention, directly or not.
pub data Api {
  packages: Map<Text, Package>,
  declarations: Map<Name, Declaration>,
  errors: List<CheckError>,
}
