// Works out which fields and methods can be selected on a type, through all that it embeds.
import ./api { Field, Method, Name, Type }
import ./type_sets { type_set }
import ./version { Version }

// `is_indirect` says that the way to the field goes through an embedded pointer.
pub data FieldAccess { field: Field, is_promoted: Bool, is_indirect: Bool }

// `needs_pointer` says that the method is in the method set of *T, but not of T.
pub data MethodAccess { method: Method, is_promoted: Bool, needs_pointer: Bool }

// Both maps are sorted by name, and have the unexported members too.
pub data Members {
  fields: Map<Name, FieldAccess> = Map(),
  methods: Map<Name, MethodAccess> = Map(),
  is_complete: Bool = true,  // false if something that's embedded failed to type-check
}

type Member = field(FieldAccess) | method(MethodAccess) | ambiguous
type Embedded { type: Type, is_indirect: Bool }

// All that's found at one depth of embedding.
type Level {
  is_promoted: Bool,
  members: Map<Name, Member> = Map(),
  embedded: List<Embedded> = [],
  is_complete: Bool = true,
}

// As in Go, a name means the shallowest member that has it, and nothing if there are two of those.
pub fn members(version: Version, type: Type) -> Members {
  var found = Map<Name, Member>(), shallower = Set<Name>(), is_complete = true
  var pending: List<Embedded> = [Embedded { type, is_indirect: false }], is_promoted = false
  while not pending.is_empty() {
    var level = Level { is_promoted }, visits = Map<Name, Int>()
    for embedded in pending {
      if version.resolve(embedded.type) is :named(instance) {
        // Two visits make all of a type's members ambiguous, so a third adds nothing.
        visits.increment(instance.name)
        if shallower.has(instance.name) or visits[instance.name] > 2 { continue }
      }

      level.visit(version, embedded)
    }

    for name, member in level.members {
      if not found.has(name) { found[name] = member }
    }

    shallower.extend(visits.keys())
    is_complete = is_complete and level.is_complete
    pending = level.embedded
    is_promoted = true
  }

  var members = Members { is_complete }
  for name in found.keys().sorted_by(name => (name.text[..], name.package[..])) {
    match found[name] {
      :field(access) => members.fields[name] = access
      :method(access) => members.methods[name] = access
      :ambiguous => {}
    }
  }

  members
}

fn Level.visit(edit self, version: Version, embedded: Embedded) {
  is_indirect = embedded.is_indirect
  for method in version.declared_methods(embedded.type) { @add_method(method, is_indirect) }

  match version.underlying(embedded.type) {
    :struct(fields) => for field in fields {
      @add(field.name, :field(FieldAccess { field, is_promoted: @is_promoted, is_indirect }))
      if not field.is_embedded { continue }

      @embedded.push(match version.resolve(field.type) {
        :pointer(type) => Embedded { type, is_indirect: true }
        else => Embedded { type: field.type, is_indirect }
      })
    }
    :interface(_) => {
      set = type_set(version, embedded.type)
      for _, method in set.methods { @add_method(method, is_indirect) }
      @is_complete = @is_complete and set.is_complete
    }
    :invalid => @is_complete = false
    else => {}
  }
}

fn Level.add_method(edit self, method: Method, is_indirect: Bool) {
  needs_pointer = method.has_pointer_receiver and not is_indirect
  @add(method.name, :method(MethodAccess { method, is_promoted: @is_promoted, needs_pointer }))
}

fn Level.add(edit self, name: Name, take member: Member) {
  @members[name] = if @members.has(name) { :ambiguous } else { member }
}
