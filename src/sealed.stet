// Rules on interfaces that have unexported methods.
//
// Outsiders can't declare such a method. But they can use one of the library's types that has it,
// or embed that type and write the exported methods themselves. So each such *provider* has to
// keep up with whatever the interface demands and they couldn't or didn't have to write.
import ./api { Method, Name, Type }
import ./findings { Breakage, Finding }
import ./interfaces { Side, method_subject }
import ./pairing { Pairing }
import ./providers { Answer, Provider, Providers, offers, providers_by_method }
import ./spelling { Scope, is_exported }
import ./subjects { Subject }
import ./type_sets { TypeSet, is_only_constraint, type_set }
import ./version { declared_type, mentions_parameter }

type Seal { pairing: read Pairing, subject: Subject, was: Side, now: Side }

// How callers could use a provider in the old version: as the interface itself, or by embedding it
// in a type that has the exported methods which it didn't.
table Role    | breakage: Breakage {
  implementer | :implementer_lost
  base        | :embedding_falls_short
}

// Whether callers really are caught out.
type Certainty = Answer where it != :no

// A provider that served in some role, and that may lack some methods which are now demanded.
data Shortfall { by_pointer: Bool, role: Role, lacking: List<Text>, certainty: Certainty }

// Something that outsiders could embed to get an unexported method, and that lacks another method.
data Source { name: Text, certainty: Certainty }

pub fn sealed_findings(pairing: Pairing) -> List<Finding> {
  foreign = foreign_sealed_interfaces(pairing)
  if pairing.sealed.is_empty() and foreign.is_empty() { return [] }

  providers = providers_by_method(pairing)
  var found = List<Finding>()
  for (old_type, new_type), place in pairing.sealed {
    was = Side { type: old_type, set: type_set(pairing.before, old_type) }
    now = Side { type: new_type, set: type_set(pairing.after, new_type) }

    // Whoever noted the interface has reported it as undecided.
    if not was.set.is_complete or not now.set.is_complete { continue }

    subject = Subject {
      name: place.name,
      position: place.position,
      before: Scope { version: pairing.before, parameters: [] },
      after: Scope { version: pairing.after, parameters: [] },
    }

    found.append(Seal { pairing, subject, was, now }.findings(providers))
  }

  found + foreign.flat_map(name => lost_seal_findings(pairing, providers, name))
}

// Callers can name these for themselves, though the library only embeds them or keeps them hidden.
fn foreign_sealed_interfaces(pairing: Pairing) -> List<Name> {
  before = pairing.before
  exposed = Set.of(pairing.pairs.map(pair => pair.name))
  before.api.declarations.keys().filter(name => {
    not before.is_own(name)
      and not exposed.has(name)
      and before.public_name(name) is not none
      and type_set(before, declared_type(before.declaration(name))).is_sealed()
  })
}

// A type can only get the interface's unexported methods by embedding, so their names are enough.
fn lost_seal_findings(pairing: Pairing, providers: Providers, interface: Name) -> List<Finding> {
  before = pairing.before
  was = type_set(before, declared_type(before.declaration(interface)))

  // If the new version doesn't mention the interface, it's taken to be as it was.
  demands = if pairing.after.api.declarations.get(interface) is some(declaration) {
    seals(type_set(pairing.after, declared_type(declaration)))
  } else {
    seals(was)
  }

  var found = List<Finding>()
  for provider in providers.get(seals(was)[0].name) else [] {
    is_lost = [false, true].any(by_pointer => {
      was.methods.all((_, method) => offers(before, provider.was, method, by_pointer) != :no)
        and demands.any(seal => {
          offers(pairing.after, provider.now, seal, by_pointer, any_signature: true) == :no
        })
    })

    if not is_lost { continue }

    found.push(Finding {
      ruling: :breaking(:seal_lost),
      subject: provider.place.name,
      position: provider.place.position,
      details: ["The interface is {before.qualified(interface)}."],
    })
  }

  found
}

fn seals(set: TypeSet) -> List<Method> {
  set.sorted_methods().filter(method => not is_exported(method.name))
}

fn Seal.findings(self, providers: Providers) -> List<Finding> {
  var found = List<Finding>()
  for provider in providers.get(seals(@was.set)[0].name) else [] {
    shortfall = @shortfall(provider, by_pointer: false)
      else @shortfall(provider, by_pointer: true)
      else continue

    finding = @shortfall_finding(provider, shortfall)

    // One way for outsiders to be caught out is enough to show.
    is_repeat = finding.ruling == :breaking(:embedding_falls_short)
      and found.any(earlier => earlier.ruling == finding.ruling)

    if not is_repeat { found.push(finding) }
  }

  if not found.any(finding => finding.ruling is :breaking(_)) {
    for joint in @demands().filter_map(demand => @joint_finding(providers, demand)) {
      if joint.ruling is :breaking(_) or found.is_empty() { found.push(joint) }
    }
  }

  if not found.is_empty() { return found }

  @demands().filter(method => is_exported(method.name)).map(method => {
    method_subject(@subject, @subject.after, @now.type, method)
      .finding(:compatible(:added_to_sealed))
  })
}

// Returns the methods that a provider has to supply in the new version.
fn Seal.demands(self) -> List<Method> {
  @now.set.sorted_methods().filter(method => {
    not is_exported(method.name) or not @was.set.methods.has(method.name)
  })
}

// Returns none if the provider was of no use to callers, or has kept up.
fn Seal.shortfall(self, provider: Provider, by_pointer: Bool) -> Shortfall? {
  var role = Role.implementer, certainty: Certainty = :yes
  for _, method in @was.set.methods {
    match @offered(provider, method, by_pointer) {
      :yes => {}
      :maybe => certainty = :maybe
      :no if is_exported(method.name) and provider.can_be_embedded => role = :base
      :no => return none
    }
  }

  var lacking = List<Text>(), keeps_up = Answer.yes
  for demand in @demands() {
    answer = @still_offers(provider, demand, by_pointer)
    if answer == :yes { continue }

    lacking.push(demand.name.text)
    if keeps_up != :no { keeps_up = answer }
  }

  if keeps_up == :yes { return none }
  if keeps_up == :maybe { certainty = :maybe }

  Shortfall { by_pointer, role, lacking, certainty }
}

fn Seal.shortfall_finding(self, provider: Provider, shortfall: Shortfall) -> Finding {
  name = "{if shortfall.by_pointer { "*" } else { "" }}{provider.place.name}"
  methods = shortfall.lacking.join(", ")
  if shortfall.certainty == :maybe {
    return @subject.finding(:undecided(:unknown_implementer), ["{name} may lack {methods}."])
  }

  type: Type = if shortfall.by_pointer { :pointer(provider.type) } else { provider.type }
  @subject.finding(
    :breaking(shortfall.role.breakage),
    ["{name} lacks {methods}."],
    @example(type, shortfall.role),
  )
}

// Outsiders can get each unexported method from a different type. They're caught out if they can
// do that with types which all lack `demand`.
fn Seal.joint_finding(self, providers: Providers, demand: Method) -> Finding? {
  var names = List<Text>(), certainty: Certainty = :yes
  for seal in seals(@was.set) {
    source = try @source_without(demand, seal, providers.get(seal.name) else [])
    names.push_unique(source.name)
    if source.certainty == :maybe { certainty = :maybe }
  }

  route = "Outsiders can implement it by embedding {names.join(" and ")}."
  if certainty == :maybe {
    return @subject.finding(:undecided(:unknown_implementer), [route])
  }

  if @was.set.methods.has(demand.name) {
    @subject.finding(:breaking(:embedding_falls_short), [route, "They lack {demand.name.text}."])
  } else {
    method_subject(@subject, @subject.after, @now.type, demand)
      .finding(:breaking(:method_required), [route])
  }
}

// Returns something that outsiders could embed to get `seal`, and that won't give them `demand`.
// One that's certain comes before one that isn't.
fn Seal.source_without(
  self,
  demand: Method,
  seal: Method,
  providers: [Frozen<Provider>],
) -> Source? {
  var possible: Source? = none
  for provider in providers {
    if not provider.can_be_embedded { continue }

    for by_pointer in [false, true] {
      match (@offered(provider, seal, by_pointer), @still_offers(provider, demand, by_pointer)) {
        (:no, _) | (_, :yes) => {}
        (:yes, :no) => return Source { name: provider.place.name, certainty: :yes }
        else => possible = Source { name: provider.place.name, certainty: :maybe }
      }
    }
  }

  if @is_borrowed(seal) and demand.name.package != seal.name.package {
    import_path = @subject.before.version.api.packages[seal.name.package].import_path
    return Source { name: "a type from {import_path}", certainty: :yes }
  }

  possible
}

// An interface that embeds testing.TB has its unexported method. The other module offers that to
// everyone, by types that the library needn't mention and can't add methods to.
fn Seal.is_borrowed(self, seal: Method) -> Bool {
  is_theirs = @was.type is :named(instance) and instance.name.package == seal.name.package
  not @subject.before.version.is_own(seal.name) and not is_theirs
}

fn Seal.offered(self, provider: Provider, method: Method, by_pointer: Bool) -> Answer {
  offers(@subject.before.version, provider.was, method, by_pointer)
}

// This is `offers` for the new version, less any doubt that the old version had too.
fn Seal.still_offers(self, provider: Provider, demand: Method, by_pointer: Bool) -> Answer {
  answer = offers(@subject.after.version, provider.now, demand, by_pointer)
  if answer == :maybe and @is_unchanged(provider, demand) { :yes } else { answer }
}

// If neither signature has changed, they match for the same type arguments as before.
fn Seal.is_unchanged(self, provider: Provider, wanted: Method) -> Bool {
  old_wanted = @was.set.methods.get(wanted.name) else return false
  old_offer = provider.was.methods.get(wanted.name) else return false
  new_offer = provider.now.methods.get(wanted.name) else return false

  // Callers can't see these signatures, so their types stay out of the real pairing.
  var pairing = copy @pairing
  [(old_wanted, wanted), (old_offer.method, new_offer.method)].all(((was, now)) => {
    pairing.compare(:function(was.signature), :function(now.signature), @subject.place()) == :same
  })
}

fn Seal.example(self, provider: Type, role: Role) -> Text? {
  scope = @subject.before
  if mentions_parameter(provider) or mentions_parameter(@was.type) { return none }
  if is_only_constraint(scope.version, @was.type) { return none }

  variable = "var _ {scope.spell(@was.type)}"
  if role == :implementer {
    return scope.example("{variable} = v", provider, uses: [@was.type])
  }

  var exported = TypeSet { methods: @was.set.methods }
  exported.methods.retain((name, _) => is_exported(name))
  mine = exported.as_type()
  types = "type base struct\{ {scope.spell(provider)} }; type mine {scope.spell(mine)}"
  scope.example("{types}; {variable} = struct\{ base; mine }\{}", uses: [@was.type, provider, mine])
}
