// Chooses the targets to judge a release for, so that no changed file goes unseen.
import ./api { Health }
import ./changes { Change, changed_elsewhere, is_unseen }
import ./checker
import ./golang { File, Go, SourcePackage, Target, is_built }
import ./outline
import ./sources { Library, Root }
import ./tags { switches, switching_targets }
import ./version { Version }

const usual: List<Text> = ["linux/amd64", "darwin/arm64", "windows/amd64"]

// These are the rest of `go tool dist list`. Of two that build the same files, the first is judged.
const others: List<Text> = [
  "linux/386", "linux/arm", "linux/arm64", "linux/loong64", "linux/mips", "linux/mipsle",
  "linux/mips64", "linux/mips64le", "linux/ppc64", "linux/ppc64le", "linux/riscv64", "linux/s390x",
  "darwin/amd64", "windows/386", "windows/arm64", "freebsd/amd64", "netbsd/amd64", "openbsd/amd64",
  "dragonfly/amd64", "solaris/amd64", "illumos/amd64", "aix/ppc64", "android/arm64", "ios/arm64",
  "plan9/amd64", "js/wasm", "wasip1/wasm", "android/386", "android/amd64", "android/arm",
  "freebsd/386", "freebsd/arm", "freebsd/arm64", "ios/amd64", "netbsd/386", "netbsd/arm",
  "netbsd/arm64", "openbsd/386", "openbsd/arm", "openbsd/arm64", "openbsd/ppc64", "openbsd/riscv64",
  "plan9/386", "plan9/arm",
]

pub const known: List<Target> = (usual + others).filter_map(name => split(name))

// Reads a target such as linux/amd64, or with build tags linux/amd64,purego.
pub fn parse(text: Str) -> Target? {
  target = try split(text)
  is_valid = known.any(each => each.system == target.system)
    and known.any(each => each.architecture == target.architecture)
    and not target.tags.has("")

  if is_valid { target } else { none }
}

fn split(text: Str) -> Target? {
  pieces = text.split(',').map(piece => Text(piece))
  (system, architecture) = pieces[0].cut('/')
  Target { system, architecture: try architecture, tags: pieces[1..] }
}

pub fn name(target: Target) -> Text {
  (["{target.system}/{target.architecture}"] + target.tags).join(",")
}

// The targets to consider, in the report's order. Those that are `needed` are always judged. It
// takes a type check to say if another is, so that waits for its turn, in case Go gives no answer.
pub type Plan {
  pub readonly targets: List<Target>,
  pub readonly needed: List<Target>,
  changed: List<File> = [],
  seen: Map<List<Bool>, Judged> = Map(),  // by combination
  incomplete: Set<List<Bool>> = Set(),    // old selections whose public packages all lack a name
}

// A target that's judged, and the packages that it left out but a similar one may not.
data Judged { target: Target, awaited: Set<Text> = Set() }

pub fn Plan.of(requested: [Target]) -> Plan { Plan { targets: requested, needed: requested } }

// A usual target is needed if it builds a different set of files from the ones before it, and any
// other if it takes that to build a changed file. Those with tags come last, alphabetically.
pub fn choose(before: Library, after: Library, import_roots: [Root], changes: [Change]) -> Plan {
  var by_files = Map<List<Bool>, Target>()
  for target in usual.filter_map(name => split(name)) {
    _ = by_files.get_or_insert(selection(before, target) + selection(after, target), target)
  }

  var needed = by_files.values()
  changed = changes.flat_map(files => files) + changed_elsewhere(before, after, import_roots)
  if changed.is_empty() { return Plan.of(needed) }

  candidates = known + with_tags(before.packages.flat_map(package => package.files) + changed)
  var remaining = changes.flat_map(files => files.filter(file => is_unseen(file, needed)))
  for target in candidates {
    if remaining.any(file => is_built(file, target)) {
      remaining.retain(file => not is_built(file, target))
      needed.push(target)
    }
  }

  targets = (needed + candidates.filter(target => not needed.has(target))).sorted_by(
    target => if target.tags.is_empty() { "" } else { name(target) }
  )
  seen = Map.of(needed, target => (combination(before, changed, target), Judged { target }))
  Plan { targets, needed, changed, seen }
}

// Of two that build a changed file, the first is judged. So the usual systems and the fewest tags
// come first, since those are the likeliest to type-check.
fn with_tags(files: [File]) -> List<Target> {
  found = Set.of(files.flat_map(file => switching_targets(file, known)))
    .keys()
    .sorted_by(target => (target.tags.size, target.tags[..]))
  known.flat_map(platform => found.filter(target => Target { ..target, tags: [] } == platform))
}

// What a change does depends on the files that it's built with, even those that haven't changed.
// Returns none if the target isn't to be judged, and otherwise the ids of the packages to leave
// out.
pub fn Plan.admit(
  edit self,
  target: Target,
  before: Library,
  after: Library,
  import_roots: [Root],
) -> Set<Text>? {
  claim if @needed.has(target) {
    succeeds and result is some(left_out) and left_out.is_empty()
  }

  claim @needed == old @needed
  claim if succeeds { checker.describe never failed _ }

  if @needed.has(target) { return Set() }
  if not @changed.any(file => is_built(file, target)) { return none }

  // The standard library differs on every target, so imports only tell the usual ones apart.
  built = combination(before, @changed, target)
  similar = copy @seen.get(built)
  is_repeat = similar is some(judged)
    and (not usual.has(name(target))
      or gathers_same_files(before, import_roots, target, judged.target)
        and gathers_same_files(after, import_roots, target, judged.target))
  if is_repeat and similar?.awaited.is_empty() == true { return none }

  old_files = selection(before, target)
  if @incomplete.has(old_files) { return none }

  old_source = before.gather(import_roots, target)
  Survey { public, left_out, hopeless } =
    try survey(old_source, tool_files(before, @changed, target), target)
  if not hopeless.is_empty() and hopeless.has_all(public) { @incomplete.add(old_files) }
  if not left_out.is_empty() and left_out.has_all(public) { return none }

  var awaited = left_out.difference(hopeless)
  if similar is some(judged) {
    if is_repeat and left_out.has_all(judged.awaited) { return none }
    awaited.retain_all(judged.awaited)
  }

  @seen[built] = Judged { target, awaited }
  left_out
}

// The ids of some of the old version's packages on one target. Those that are `left_out` have no
// callers there. The `hopeless` ones have none on any target that builds the same files.
data Survey { public: Set<Text>, left_out: Set<Text>, hopeless: Set<Text> }

// Returns none if an import of one of the `tools` fails. Otherwise a missing module, which isn't
// one of Go's errors, rules nothing out.
fn survey(old_source: [SourcePackage], tools: [File], target: Target) -> Survey? {
  claim if succeeds { checker.describe never failed _ }

  import_paths = tools.flat_map(file => Go.read_header(file, target).imports)
  imported = old_source.filter(package => import_paths.has(package.import_path))
  if imported.any(package => package.supply == :module_missing) { return none }

  version = Version(checker.describe(old_source, target.architecture, "the old version"))
  packages = version.api.packages
  if version.api.errors.any(error => tools.any(file => error.position?.file == file.path))
      or imported.any(package => packages.get(package.id)?.health is not (none | some(:sound))) {
    return none
  }

  own = Set.of(packages.keys().filter(id => packages[id].is_own))
  public = own.filter(id => version.is_promised(id))
  left_out = own.filter(id => not may_have_callers(packages[id].health, public.has(id)))
  Survey { public, left_out, hopeless: own.filter(id => packages[id].health == :lacks_own_name) }
}

table may_have_callers(health: Health, is_public: Bool) -> Bool {
  :sound        | _    => true
  :lacks_import | true => true
  _             | _    => false
}

// A tag whose files declare nothing, like tools.go, is there to import commands, so they wouldn't
// type-check even if those were supplied. Returns the files, if that's all that the tags switch.
fn tool_files(before: Library, changed: [File], target: Target) -> List<File> {
  if target.tags.is_empty() { return [] }

  switched = (before.packages.flat_map(package => package.files) + changed).filter(
    file => switches(target.tags, file, Target { ..target, tags: [] })
  )
  if switched.any(file => outline.sites(file.source).any((_, site) => site.role != :package)) {
    return []
  }

  switched.filter(file => is_built(file, target))
}

fn combination(before: Library, changed: [File], target: Target) -> List<Bool> {
  selection(before, target) + changed.map(file => is_built(file, target))
}

fn gathers_same_files(library: Library, import_roots: [Root], a: Target, b: Target) -> Bool {
  paths(library.gather(import_roots, a)) == paths(library.gather(import_roots, b))
}

fn paths(packages: [SourcePackage]) -> List<Text> {
  packages.flat_map(package => package.files.map(file => file.path))
}

fn selection(library: Library, target: Target) -> List<Bool> {
  library.packages.flat_map(package => package.files.map(file => is_built(file, target)))
}

expect parse("linux/arm64,purego")
  == Target { system: "linux", architecture: "arm64", tags: ["purego"] }

expect ["", "linux", "linux/", "linx/amd64", "linux/amd64,"].all(text => parse(text) is none)
