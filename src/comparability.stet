// Works out whether == can be used on a type's values.
import ./api { Name, Type }
import ./type_sets { type_set }
import ./spelling { Scope }
import ./version { Version }

pub data Comparability {
  is_ruled_out: Bool = false,  // by a slice, a map or a function
  is_known: Bool = true,
  needs: Set<Int> = Set(),  // the type parameters whose arguments have to be comparable
}

// `defined` has what's known of each defined type, in terms of its own type parameters.
type Solver { version: read Version, defined: Map<Name, Comparability> = Map() }

pub fn comparability(version: Version, type: Type) -> Comparability {
  var solver = Solver { version }, found = Comparability {}
  solver.add(type, edit found)
  found
}

// Returns whether the constraint of a type parameter allows only comparable types.
pub fn is_always_comparable(scope: Scope, index: Int) -> Bool {
  set = type_set(scope.version, scope.parameters[index].constraint)
  set.is_comparable
    or set.terms is some(terms)
      and terms.all(term => { comparability(scope.version, term.type) == Comparability {} })
}

fn Solver.add(edit self, type: Type, edit found: Comparability) {
  match @version.resolve(type) {
    :basic(_) | :pointer(_) | :channel(_, _) | :interface(_) | :union(_) => {}
    :slice(_) | :map(_, _) | :function(_) => found.is_ruled_out = true
    :invalid => found.is_known = false
    :parameter(index) => found.needs.add(index)
    :array(_, item) => @add(item, edit found)
    :struct(fields) => for field in fields { @add(field.type, edit found) }
    :named(instance) => {
      inner = @solve_defined(instance.name)
      found.is_ruled_out = found.is_ruled_out or inner.is_ruled_out
      found.is_known = found.is_known and inner.is_known
      for index in inner.needs { @add(instance.arguments[index], edit found) }
    }
  }
}

fn Solver.solve_defined(edit self, name: Name) -> Comparability {
  if @defined.get(name) is some(known) { return known }

  // This is only read if the type contains itself, which is an error in the source.
  @defined[name] = Comparability { is_known: false }

  version = @version
  :defined(underlying, _) = version.declaration(name).meaning else panic("it was resolved")
  var found = Comparability {}
  @add(underlying, edit found)
  @defined[name] = found
  found
}
