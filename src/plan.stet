// Chooses the targets to judge a release for, so that no changed file goes unseen.
//
// Some targets are needed just to build the changed files. But what a change does depends on the
// files that it's built with, so any other target is judged too, if all of these hold:
// - It builds a changed file.
// - The old version has callers there, and the target's tags aren't just for tools.
// - It doesn't repeat a judged target, unless it can judge a package which that one couldn't.
import ./changes { Change, changed_elsewhere, is_unseen }
import ./checker
import ./golang { File, SourcePackage, Target, is_built }
import ./sources { Library, Root }
import ./survey { Survey, survey }
import ./tags { switching_targets }
import ./targets { known, name, usual }

// The targets to consider, in the report's order. Those that are `needed` are always judged. It
// takes a type check to say if another is, so that waits for its turn, in case Go gives no answer.
pub type Plan {
  pub readonly targets: List<Target>,
  pub readonly needed: List<Target>,
  changed: List<File> = [],
  judged: Map<Mix, Precedent> = Map(),

  // The old version has no callers on any target that builds just one of these sets of its files.
  hopeless: Set<Selection> = Set(),
}

// Says for each of some files whether a target builds it.
type Selection = List<Bool>

// The files that a target builds, of the old version's and of those that changed.
data Mix { old_files: Selection, changed: Selection }

// The last target that was judged with some mix. The packages that are `unjudged` had no callers on
// any target with that mix so far, but may have on a later one.
data Precedent { target: Target, unjudged: Set<Text> = Set() }

// A target is judged without the packages that have no callers there, which are given by id.
pub type Decision = passed_over | judged(without_callers: Set<Text>)

pub fn Plan.of(requested: [Target]) -> Plan { Plan { targets: requested, needed: requested } }

// A usual target is needed if it builds a different set of files from the ones before it, and any
// other if it takes that to build a changed file. Those with tags come last, alphabetically.
pub fn choose(before: Library, after: Library, import_roots: [Root], changes: [Change]) -> Plan {
  var by_files = Map<Selection, Target>()
  for target in usual {
    _ = by_files.get_or_insert(selection(before, target) + selection(after, target), target)
  }

  var needed = by_files.values()
  changed = changes.flat_map(files => files) + changed_elsewhere(before, after, import_roots)
  if changed.is_empty() { return Plan.of(needed) }

  candidates = known + with_tags(before.packages.flat_map(package => package.files) + changed)
  var remaining = changes.flat_map(files => files.filter(file => is_unseen(file, needed)))
  for target in candidates {
    if remaining.any(file => is_built(file, target)) {
      remaining.retain(file => not is_built(file, target))
      needed.push(target)
    }
  }

  targets = (needed + candidates.filter(target => not needed.has(target))).sorted_by(
    target => if target.tags.is_empty() { "" } else { name(target) }
  )
  judged = Map.of(needed, target => (Mix(before, changed, target), Precedent { target }))
  Plan { targets, needed, changed, judged }
}

// Of two that build a changed file, the first is judged. So the usual systems and the fewest tags
// come first, since those are the likeliest to type-check.
fn with_tags(files: [File]) -> List<Target> {
  found = Set.of(files.flat_map(file => switching_targets(file, known)))
    .keys()
    .sorted_by(target => (target.tags.size, target.tags[..]))
  known.flat_map(platform => found.filter(target => Target { ..target, tags: [] } == platform))
}

// Decides by the rule at the top of this file. The targets have to be given in order.
pub fn Plan.admit(
  edit self,
  target: Target,
  before: Library,
  after: Library,
  import_roots: [Root],
) -> Decision {
  claim if @needed.has(target) {
    succeeds and result is :judged(without_callers) and without_callers.is_empty()
  }

  claim @needed == old @needed
  claim if succeeds { checker.describe never failed _ }

  if @needed.has(target) { return :judged(Set()) }
  if not @changed.any(file => is_built(file, target)) { return :passed_over }

  // A survey takes a type check, so it's spared where it's known that nothing could come of it.
  mix = Mix(before, @changed, target)
  repeated = @repeated_by(target, mix, before, after, import_roots)
  if repeated is some(earlier) and earlier.unjudged.is_empty() { return :passed_over }
  if @hopeless.has(mix.old_files) { return :passed_over }

  found = survey(before, @changed, import_roots, target) else return :passed_over
  if found.is_hopeless() { @hopeless.add(mix.old_files) }
  if not found.has_callers() { return :passed_over }
  if repeated is some(earlier) and found.without_callers.has_all(earlier.unjudged) {
    return :passed_over
  }

  @record(target, mix, found)
  :judged(found.without_callers)
}

// Returns the judged target that this one repeats, if any. The standard library differs on every
// target, so a difference in the imports only counts for a usual one.
fn Plan.repeated_by(
  self,
  target: Target,
  mix: Mix,
  before: Library,
  after: Library,
  import_roots: [Root],
) -> Precedent? {
  earlier = try @judged.get(mix)
  if not usual.has(target) { return earlier }

  has_same_imports = gathers_same_files(before, import_roots, target, earlier.target)
    and gathers_same_files(after, import_roots, target, earlier.target)
  if has_same_imports { earlier } else { none }
}

fn Plan.record(edit self, target: Target, mix: Mix, found: Survey) {
  var unjudged = found.without_callers.difference(found.hopeless)
  if @judged.get(mix) is some(earlier) { unjudged.retain_all(earlier.unjudged) }
  @judged[mix] = Precedent { target, unjudged }
}

fn Mix.new(before: Library, changed: [File], target: Target) -> Mix {
  Mix { old_files: selection(before, target), changed: changed.map(file => is_built(file, target)) }
}

fn gathers_same_files(library: Library, import_roots: [Root], a: Target, b: Target) -> Bool {
  paths(library.gather(import_roots, a)) == paths(library.gather(import_roots, b))
}

fn paths(packages: [SourcePackage]) -> List<Text> {
  packages.flat_map(package => package.files.map(file => file.path))
}

fn selection(library: Library, target: Target) -> Selection {
  library.packages.flat_map(package => package.files.map(file => is_built(file, target)))
}
