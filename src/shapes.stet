// Lays one type over another, through aliases and embedded interfaces, down to the named types.
import ./api { Field, Signature, Type }
import ./spelling { is_exported }
import ./type_sets { type_set }
import ./version { Version }

// `split` is a difference too: a hidden type has become two, and the text says where.
pub type Likeness = same | unknown | split(Text) | different

// A definite difference stands, whatever else failed to type-check.
pub table worse(a: Likeness, b: Likeness) -> Likeness {
  :different   | _            => :different
  _            | :different   => :different
  :split(note) | _            => :split(note)
  _            | :split(note) => :split(note)
  :same        | :same        => :same
  _            | _            => :unknown
}

claim every a: Likeness, b: Likeness { (worse(a, b) == :same) == (a == :same and b == :same) }

// A named type or a type parameter on the left, and what's in its place on the right.
// `is_pointer_parameter` says that it's the T of a parameter whose type is *T.
pub data Leaf { left: Type, right: Type, is_pointer_parameter: Bool }

pub data Overlay {
  likeness: Likeness = :same,  // of everything but the leaves
  leaves: List<Leaf> = [],

  // The unnamed interfaces and structs that were laid over each other. A struct in an unexported
  // field is out of callers' reach, and isn't listed.
  interfaces: List<(Type, Type)> = [],
  structs: List<(Type, Type)> = [],
}

type Walk { left: read Version, right: read Version, overlay: Overlay = Overlay {} }

pub spec fn are_defined(left: Version, a: Type, right: Version, b: Type) -> Bool {
  left.meaning(a) is some(:defined(_, _)) and right.meaning(b) is some(:defined(_, _))
}

pub fn overlay(left: Version, a: Type, right: Version, b: Type) -> Overlay {
  claim if are_defined(left, a, right, b) {
    result.likeness == :same
      and result.leaves == [Leaf { left: a, right: b, is_pointer_parameter: false }]
  }

  var walk = Walk { left, right }
  walk.add(a, b)
  take walk.overlay
}

// Matches `actual` against `pattern`, both of one version. Also returns what's in the place of
// each type parameter, once for each time that it's mentioned.
pub fn match_pattern(
  version: Version,
  pattern: Type,
  actual: Type,
) -> (Likeness, List<(Int, Type)>) {
  found = overlay(version, pattern, version, actual)
  var likeness = found.likeness, bindings = List<(Int, Type)>()
  for leaf in found.leaves {
    match (leaf.left, leaf.right) {
      (:parameter(index), type) => bindings.push((index, type))
      (:named(a), :named(b))
        if a.name == b.name
          and a.arguments.size == b.arguments.size => for at, argument in a.arguments {
            (inner, inner_bindings) = match_pattern(version, argument, b.arguments[at])
            likeness = worse(likeness, inner)
            bindings.extend(inner_bindings)
          }
      else => likeness = :different
    }
  }

  (likeness, bindings)
}

pub fn are_identical(version: Version, a: Type, b: Type) -> Bool {
  (likeness, bindings) = match_pattern(version, a, b)
  likeness == :same and bindings.all(((index, type)) => type == :parameter(index))
}

fn Walk.note(edit self, likeness: Likeness) {
  @overlay.likeness = worse(@overlay.likeness, likeness)
}

fn Walk.add(edit self, left: Type, right: Type, is_pointer_parameter: Bool = false) {
  claim if are_defined(old @left, left, old @right, right) {
    @overlay.likeness == old @overlay.likeness
      and @overlay.leaves == old @overlay.leaves + [Leaf { left, right, is_pointer_parameter }]
  }

  a = @left.resolve(left)
  b = @right.resolve(right)
  match (a, b) {
    (:invalid, _) | (_, :invalid) => @note(:unknown)
    (:named(_) | :parameter(_), _) =>
      @overlay.leaves.push(Leaf { left: a, right: b, is_pointer_parameter })
    (:basic(x), :basic(y)) if x == y => {}
    (:pointer(x), :pointer(y)) | (:slice(x), :slice(y)) => @add(x, y)
    (:array(m, x), :array(n, y)) if m == n => @add(x, y)
    (:channel(m, x), :channel(n, y)) if m == n => @add(x, y)
    (:map(j, x), :map(k, y)) => @add_all([j, x], [k, y])
    (:function(x), :function(y)) => @add_signatures(x, y)
    (:struct(x), :struct(y)) => {
      @overlay.structs.push((a, b))
      @add_fields(x, y)
    }
    (:interface(_), :interface(_)) => @add_interfaces(a, b)
    else => @note(:different)
  }
}

fn Walk.add_all(edit self, a: [Type], b: [Type]) {
  if a.size != b.size { return @note(:different) }
  for at, type in a { @add(type, b[at]) }
}

fn Walk.add_signatures(edit self, a: Signature, b: Signature) {
  if a.is_variadic != b.is_variadic or a.parameters.size != b.parameters.size {
    return @note(:different)
  }

  for at, parameter in a.parameters {
    match (@left.resolve(parameter), @right.resolve(b.parameters[at])) {
      (:pointer(x), :pointer(y)) => @add(x, y, is_pointer_parameter: true)
      (x, y) => @add(x, y)
    }
  }

  @add_all(a.results, b.results)
}

fn Walk.add_fields(edit self, a: [Field], b: [Field]) {
  if a.size != b.size { return @note(:different) }

  for at, x in a {
    y = b[at]
    if (x.name, x.is_embedded, x.tag) != (y.name, y.is_embedded, y.tag) { @note(:different) }
    structs_so_far = @overlay.structs.size
    @add(x.type, y.type)
    if not is_exported(x.name) and not x.is_embedded { @overlay.structs.truncate(structs_so_far) }
  }
}

fn Walk.add_interfaces(edit self, left: Type, right: Type) {
  // An unnamed interface can lead back to itself, as in `type I interface{ M() interface{ I } }`.
  if @overlay.interfaces.any(((a, b)) => a == left and b == right) { return }
  @overlay.interfaces.push((left, right))

  a = type_set(@left, left)
  b = type_set(@right, right)
  if not a.is_complete or not b.is_complete { return @note(:unknown) }
  if a.is_comparable != b.is_comparable or a.methods.size != b.methods.size { @note(:different) }

  for method in a.sorted_methods() {
    other = b.methods.get(method.name) else return @note(:different)
    @add_signatures(method.signature, other.signature)
  }

  match (a.terms, b.terms) {
    (none, none) => {}
    (some(x), some(y)) if x.size == y.size => for at, term in x {
      if term.has_tilde != y[at].has_tilde { @note(:different) }
      @add(term.type, y[at].type)
    }
    else => @note(:different)
  }
}
