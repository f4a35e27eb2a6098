// Works out whether == can be used on a type's values.
import ./api { Name, Type }
import ./spelling { Scope }
import ./type_sets { TypeSet, type_set }
import ./version { Version }

pub data Comparability {
  is_ruled_out: Bool = false,  // by a slice, a map or a function
  is_known: Bool = true,
  needs: Set<Int> = Set(),  // the type parameters whose arguments have to be comparable
}

// `defined` has what's known of each defined type, in terms of its own type parameters.
type Solver { version: read Version, defined: Map<Name, Comparability> = Map() }

pub fn comparability(version: Version, type: Type) -> Comparability {
  var solver = Solver { version }, found = Comparability {}
  solver.add(type, edit found)
  found
}

pub fn allows_only_comparable(version: Version, set: TypeSet) -> Bool {
  if set.is_comparable { return true }
  set.terms is some(terms)
    and terms.all(term => comparability(version, term.type) == Comparability {})
}

// Returns whether a type parameter's constraint makes it comparable.
pub fn is_always_comparable(scope: Scope, index: Int) -> Bool {
  allows_only_comparable(scope.version, type_set(scope.version, scope.parameters[index].constraint))
}

fn Solver.add(edit self, type: Type, edit found: Comparability) {
  match @version.resolve(type) {
    :basic(_) | :pointer(_) | :channel(_, _) | :interface(_) | :union(_) => {}
    :slice(_) | :map(_, _) | :function(_) => found.is_ruled_out = true
    :invalid => found.is_known = false
    :parameter(index) => found.needs.add(index)
    :array(_, item) => @add(item, edit found)
    :struct(fields) => for field in fields { @add(field.type, edit found) }
    :named(instance) => {
      inner = @solve_defined(instance.name)
      found.is_ruled_out = found.is_ruled_out or inner.is_ruled_out
      found.is_known = found.is_known and inner.is_known
      for index in inner.needs { @add(instance.arguments[index], edit found) }
    }
  }
}

fn Solver.solve_defined(edit self, name: Name) -> Comparability {
  if @defined.get(name) is some(known) { return known }

  // This is only read if the type contains itself, which is an error in the source.
  @defined[name] = Comparability { is_known: false }

  version = @version
  :defined(underlying, _) = version.declaration(name).meaning else panic("it was resolved")
  var found = Comparability {}
  @add(underlying, edit found)
  @defined[name] = found
  found
}
