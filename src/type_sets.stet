// Works out what an interface demands, by following everything that it embeds.
import ./api { Instance, Interface, Method, Name, Term, Type }
import ./promises { lists }
import ./shapes { are_identical }
import ./spelling { is_exported }
import ./version { Version }

pub data TypeSet {
  methods: Map<Name, Method> = Map(),
  terms: List<Term>? = none,  // none if any type will do
  is_comparable: Bool = false,
  is_complete: Bool = true,  // false if something that it embeds failed to type-check
}

// Other packages can't declare an unexported method, so they can't implement this from scratch.
pub fn TypeSet.is_sealed(self) -> Bool { @methods.any((name, _) => not is_exported(name)) }

pub fn TypeSet.sorted_methods(self) -> List<Method> {
  @methods.values().sorted_by(method => (method.name.text[..], method.name.package[..]))
}

// Returns the set as an interface that embeds no other.
pub fn TypeSet.as_type(self) -> Type {
  var embedded = List<Type>()
  if @is_comparable {
    embedded.push(:interface(Interface { methods: [], embedded: [], is_comparable: true }))
  }

  if @terms is some(terms) { embedded.push(:union(terms)) }
  :interface(Interface { methods: @sorted_methods(), embedded, is_comparable: false })
}

// The set has each method that the interface lists. If that embeds nothing, it has no others.
pub spec fn TypeSet.reflects(self, interface: Interface) -> Bool {
  (every method in interface.methods { @methods.get(method.name)?.name == method.name })
    and if interface.embedded.is_empty() {
      @is_complete and every name, _ in @methods { lists(interface.methods, name) }
    }
}

// A type that isn't an interface stands for just itself, as it does in a constraint.
pub fn type_set(version: Version, type: Type) -> TypeSet {
  claim if version.meaning(type) is some(:defined(:interface(written), _)) {
    result.reflects(written)
  }

  var finished = Finished {}
  flatten(version, type, [], edit finished)
}

// An interface that lists types, or embeds `comparable`, can't be the type of a value.
pub fn is_only_constraint(version: Version, type: Type) -> Bool {
  if version.underlying(type) is not :interface(_) { return false }

  set = type_set(version, type)
  set.terms is not none or set.is_comparable
}

// The routes to an interface can double at each level of embedding, so none is followed more than
// twice. Most are only reached once, and their sets aren't worth copying.
type Finished { once: Set<Instance> = Set(), twice: Map<Instance, TypeSet> = Map() }

fn Finished.add(edit self, interface: Instance, set: TypeSet) {
  if @once.has(interface) { @twice[interface] = set } else { @once.add(interface) }
}

// `enclosing` stops at an interface that embeds itself, which is an error in the source.
fn flatten(version: Version, type: Type, enclosing: [Name], edit finished: Finished) -> TypeSet {
  claim if enclosing.is_empty()
      and (old finished).twice.is_empty()
      and version.meaning(type) is some(:defined(:interface(written), _)) {
    result.reflects(written)
  }

  if type is :named(written) and finished.twice.get(written) is some(set) { return set }

  var inside = copy enclosing
  if version.resolve(type) is :named(instance) {
    if enclosing.has(instance.name) { return TypeSet { is_complete: false } }
    inside.push(instance.name)
  }

  match version.underlying(type) {
    :invalid => TypeSet { is_complete: false }
    :union(terms) => unite(version, terms, inside, edit finished)
    :interface(interface) => {
      var set = TypeSet {
        methods: Map.of(interface.methods, method => (method.name, method)),
        is_comparable: interface.is_comparable,
      }

      for embedded in interface.embedded {
        invariant set.reflects(interface)

        set.intersect(version, flatten(version, embedded, inside, edit finished))
      }

      if type is :named(written) { finished.add(written, set) }
      set
    }
    else => TypeSet { terms: [Term { has_tilde: false, type }] }
  }
}

// Go doesn't allow methods or `comparable` in a union's interfaces, so only their terms matter.
fn unite(version: Version, terms: [Term], enclosing: [Name], edit finished: Finished) -> TypeSet {
  var united = List<Term>(), allows_any = false, is_complete = true
  for term in terms {
    set = flatten(version, term.type, enclosing, edit finished)
    is_complete = is_complete and set.is_complete
    if term.has_tilde {
      united.push(term)
    } else if set.terms is some(inner) {
      united.extend(inner)
    } else {
      allows_any = true
    }
  }

  TypeSet { terms: if allows_any { none } else { distinct(united) }, is_complete }
}

fn TypeSet.intersect(edit self, version: Version, other: TypeSet) {
  claim every name, method in old @methods { @methods.get(name) == method }

  for name, method in other.methods {
    if not @methods.has(name) { @methods[name] = method }
  }

  @is_comparable = @is_comparable or other.is_comparable
  @is_complete = @is_complete and other.is_complete
  theirs = other.terms else return
  @terms = match @terms {
    none => theirs
    some(ours) => distinct(ours.flat_map(a => theirs.filter_map(b => narrower(version, a, b))))
  }
}

fn distinct(terms: [Term]) -> List<Term> { Set.of(terms).keys() }

// Two terms either have no type in common, or one includes the other.
fn narrower(version: Version, a: Term, b: Term) -> Term? {
  if includes(version, a, b) { b } else if includes(version, b, a) { a } else { none }
}

fn includes(version: Version, wide: Term, narrow: Term) -> Bool {
  if wide.has_tilde {
    return are_identical(version, wide.type, version.underlying(narrow.type))
  }

  not narrow.has_tilde and are_identical(version, wide.type, narrow.type)
}
