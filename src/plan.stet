// Chooses the targets to judge a release for, so that no changed file goes unseen.
import ./changes { Change, changed_elsewhere, is_unseen }
import ./checker
import ./golang { File, SourcePackage, Target, is_built }
import ./sources { Library, Root }
import ./survey { Survey, survey, tool_files }
import ./tags { switching_targets }
import ./targets { known, name, usual }

// The targets to consider, in the report's order. Those that are `needed` are always judged. It
// takes a type check to say if another is, so that waits for its turn, in case Go gives no answer.
pub type Plan {
  pub readonly targets: List<Target>,
  pub readonly needed: List<Target>,
  changed: List<File> = [],
  seen: Map<List<Bool>, Judged> = Map(),  // by combination
  incomplete: Set<List<Bool>> = Set(),    // old selections whose public packages all lack a name
}

// A target that's judged, and the packages that it left out but a similar one may not.
data Judged { target: Target, awaited: Set<Text> = Set() }

pub fn Plan.of(requested: [Target]) -> Plan { Plan { targets: requested, needed: requested } }

// A usual target is needed if it builds a different set of files from the ones before it, and any
// other if it takes that to build a changed file. Those with tags come last, alphabetically.
pub fn choose(before: Library, after: Library, import_roots: [Root], changes: [Change]) -> Plan {
  var by_files = Map<List<Bool>, Target>()
  for target in usual {
    _ = by_files.get_or_insert(selection(before, target) + selection(after, target), target)
  }

  var needed = by_files.values()
  changed = changes.flat_map(files => files) + changed_elsewhere(before, after, import_roots)
  if changed.is_empty() { return Plan.of(needed) }

  candidates = known + with_tags(before.packages.flat_map(package => package.files) + changed)
  var remaining = changes.flat_map(files => files.filter(file => is_unseen(file, needed)))
  for target in candidates {
    if remaining.any(file => is_built(file, target)) {
      remaining.retain(file => not is_built(file, target))
      needed.push(target)
    }
  }

  targets = (needed + candidates.filter(target => not needed.has(target))).sorted_by(
    target => if target.tags.is_empty() { "" } else { name(target) }
  )
  seen = Map.of(needed, target => (combination(before, changed, target), Judged { target }))
  Plan { targets, needed, changed, seen }
}

// Of two that build a changed file, the first is judged. So the usual systems and the fewest tags
// come first, since those are the likeliest to type-check.
fn with_tags(files: [File]) -> List<Target> {
  found = Set.of(files.flat_map(file => switching_targets(file, known)))
    .keys()
    .sorted_by(target => (target.tags.size, target.tags[..]))
  known.flat_map(platform => found.filter(target => Target { ..target, tags: [] } == platform))
}

// What a change does depends on the files that it's built with, even those that haven't changed.
// Returns none if the target isn't to be judged, and otherwise the ids of the packages to leave
// out.
pub fn Plan.admit(
  edit self,
  target: Target,
  before: Library,
  after: Library,
  import_roots: [Root],
) -> Set<Text>? {
  claim if @needed.has(target) {
    succeeds and result is some(left_out) and left_out.is_empty()
  }

  claim @needed == old @needed
  claim if succeeds { checker.describe never failed _ }

  if @needed.has(target) { return Set() }
  if not @changed.any(file => is_built(file, target)) { return none }

  // The standard library differs on every target, so imports only tell the usual ones apart.
  built = combination(before, @changed, target)
  similar = copy @seen.get(built)
  is_repeat = similar is some(judged)
    and (not usual.has(target)
      or gathers_same_files(before, import_roots, target, judged.target)
        and gathers_same_files(after, import_roots, target, judged.target))
  if is_repeat and similar?.awaited.is_empty() == true { return none }

  old_files = selection(before, target)
  if @incomplete.has(old_files) { return none }

  old_source = before.gather(import_roots, target)
  Survey { public, left_out, hopeless } =
    try survey(old_source, tool_files(before, @changed, target), target)
  if not hopeless.is_empty() and hopeless.has_all(public) { @incomplete.add(old_files) }
  if not left_out.is_empty() and left_out.has_all(public) { return none }

  var awaited = left_out.difference(hopeless)
  if similar is some(judged) {
    if is_repeat and left_out.has_all(judged.awaited) { return none }
    awaited.retain_all(judged.awaited)
  }

  @seen[built] = Judged { target, awaited }
  left_out
}

fn combination(before: Library, changed: [File], target: Target) -> List<Bool> {
  selection(before, target) + changed.map(file => is_built(file, target))
}

fn gathers_same_files(library: Library, import_roots: [Root], a: Target, b: Target) -> Bool {
  paths(library.gather(import_roots, a)) == paths(library.gather(import_roots, b))
}

fn paths(packages: [SourcePackage]) -> List<Text> {
  packages.flat_map(package => package.files.map(file => file.path))
}

fn selection(library: Library, target: Target) -> List<Bool> {
  library.packages.flat_map(package => package.files.map(file => is_built(file, target)))
}
