// Works out which fields and methods can be selected on a type, through all that it embeds.
import ./api { Field, Method, Name, Type }
import ./promises { is_concrete }
import ./type_sets { type_set }
import ./version { Version }

// `is_indirect` says that the way to the field goes through an embedded pointer.
pub data FieldAccess { field: Field, is_promoted: Bool, is_indirect: Bool }

// `needs_pointer` says that the method is in the method set of *T, but not of T.
pub data MethodAccess { method: Method, is_promoted: Bool, needs_pointer: Bool }

// Both maps are sorted by name, and have the unexported members too.
pub data Members {
  fields: Map<Name, FieldAccess> = Map(),
  methods: Map<Name, MethodAccess> = Map(),
  is_complete: Bool = true,  // false if something that's embedded failed to type-check
}

type Member = field(FieldAccess) | method(MethodAccess) | ambiguous
type Embedded { type: Type, is_indirect: Bool }

// All that's found at one depth of embedding.
type Level {
  is_promoted: Bool,
  members: Map<Name, Member> = Map(),
  embedded: List<Embedded> = [],
  is_complete: Bool = true,
}

spec fn is_access_to(access: MethodAccess, method: Method) -> Bool {
  access.method.name == method.name and access.needs_pointer == method.has_pointer_receiver
}

spec fn has_methods(found: Map<Name, Member>, methods: [Method]) -> Bool {
  every method in methods {
    found.get(method.name) is some(:method(access)) and is_access_to(access, method)
  }
}

// Returns the methods that are declared on a type, if Go would accept their names.
spec fn own_methods(version: Version, type: Type) -> [Method] {
  meaning = version.meaning(type) else return []
  :defined(_, methods) = meaning else return []
  if is_concrete(meaning) { methods } else { [] }
}

// As in Go, a name means the shallowest member that has it, and nothing if there are two of those.
pub fn members(version: Version, type: Type) -> Members {
  // Whatever the type embeds, its own methods are there, with their own receivers.
  claim every method in own_methods(version, type) {
    result.methods.get(method.name) is some(access) and is_access_to(access, method)
  }

  var found = Map<Name, Member>(), shallower = Set<Name>(), is_complete = true
  var pending: List<Embedded> = [Embedded { type, is_indirect: false }], is_promoted = false
  while not pending.is_empty() {
    invariant if is_promoted {
      has_methods(found, own_methods(version, type))
    } else {
      found.is_empty()
        and shallower.is_empty()
        and pending == [Embedded { type, is_indirect: false }]
    }

    var level = Level { is_promoted }, visits = Map<Name, Int>()
    for at, embedded in pending {
      invariant if not is_promoted {
        if at == 0 {
          level.members.is_empty() and visits.is_empty()
        } else {
          has_methods(level.members, own_methods(version, type))
        }
      }

      if version.resolve(embedded.type) is :named(instance) {
        // Two visits make all of a type's members ambiguous, so a third adds nothing.
        visits.increment(instance.name)
        if shallower.has(instance.name) or visits[instance.name] > 2 { continue }
      }

      level.visit(version, embedded)
    }

    spec earlier = found
    for name, member in level.members {
      invariant every key, kept in earlier { found.get(key) == kept }
      invariant if not is_promoted {
        every key, seen in level.members {
          if _rest.has(key) { not found.has(key) } else { found.get(key) == seen }
        }
      }

      if not found.has(name) { found[name] = member }
    }

    shallower.extend(visits.keys())
    is_complete = is_complete and level.is_complete
    pending = level.embedded
    is_promoted = true
  }

  var members = Members { is_complete }
  names = found.keys().sorted_by(name => (name.text[..], name.package[..]))
  for at, name in names {
    invariant every done in names[..at] {
      if found.get(done) is some(:method(access)) { members.methods.get(done) == access }
    }

    match found[name] {
      :field(access) => members.fields[name] = access
      :method(access) => members.methods[name] = access
      :ambiguous => {}
    }
  }

  members
}

fn Level.visit(edit self, version: Version, embedded: Embedded) {
  spec is_first = (old @members).is_empty() and not embedded.is_indirect
  spec own = own_methods(version, embedded.type)
  claim if is_first { has_methods(@members, own) }

  is_indirect = embedded.is_indirect
  for at, method in version.declared_methods(embedded.type) {
    invariant if is_first and not own.is_empty() {
      has_methods(@members, own[..at])
        and every later in at..own.size { not @members.has(own[later].name) }
    }

    @add_method(method, is_indirect)
  }

  match version.underlying(embedded.type) {
    :struct(fields) => for field in fields {
      @add(field.name, :field(FieldAccess { field, is_promoted: @is_promoted, is_indirect }))
      if not field.is_embedded { continue }

      @embedded.push(match version.resolve(field.type) {
        :pointer(type) => Embedded { type, is_indirect: true }
        else => Embedded { type: field.type, is_indirect }
      })
    }
    :interface(_) => {
      set = type_set(version, embedded.type)
      for _, method in set.methods { @add_method(method, is_indirect) }
      @is_complete = @is_complete and set.is_complete
    }
    :invalid => @is_complete = false
    else => {}
  }
}

fn Level.add_method(edit self, method: Method, is_indirect: Bool) {
  needs_pointer = method.has_pointer_receiver and not is_indirect
  @add(method.name, :method(MethodAccess { method, is_promoted: @is_promoted, needs_pointer }))
}

fn Level.add(edit self, name: Name, take member: Member) {
  @members[name] = if @members.has(name) { :ambiguous } else { member }
}
