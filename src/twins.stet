// Rules on a named struct whose *twin*, an unnamed struct with the same fields, is in the API too.
// Callers can use one for the other with no conversion, so even a new field stops them compiling.
import ./api { Field, Name, Type }
import ./defined_types { pair_subject }
import ./findings { Finding }
import ./pairing { Pairing }
import ./shapes { match_pattern }
import ./version { declared_type }

data Twin { was: Type, now: Type, met_at: Text }

pub fn twin_findings(pairing: Pairing) -> List<Finding> {
  var twins = Map<List<Name>, List<Twin>>()
  for (was, now), place in pairing.unnamed_structs {
    // An empty struct is a signal, as in `chan struct{}`, and doesn't stand for any named one.
    if was is :struct(fields) and not fields.is_empty() {
      twins.get_or_insert(names(fields), []).push(Twin { was, now, met_at: place.name })
    }
  }

  if twins.is_empty() { return [] }

  var found = List<Finding>()
  for pair in pairing.pairs {
    was = pairing.before.underlying(declared_type(pairing.before.declaration(pair.name)))
    :struct(fields) = was else continue
    candidates = twins.get(names(fields)) else continue
    now = pairing.after.underlying(pair.now)
    lost = candidates.first_where(twin => {
      match_pattern(pairing.before, was, twin.was).0 == :same
        and match_pattern(pairing.after, now, twin.now).0 == :different
    }) else continue

    subject = pair_subject(pairing.before, pairing.after, pair)
    found.push(subject.finding(:breaking(:not_assignable), ["That struct is in {lost.met_at}."]))
  }

  found
}

fn names(fields: [Field]) -> List<Name> { fields.map(field => field.name) }
