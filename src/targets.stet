// Chooses the targets to judge a release for, so that no changed file goes unseen.
import ./golang { File, Go, Target }
import ./sources { Library }

const usual: List<Text> = ["linux/amd64", "darwin/arm64", "windows/amd64"]

// Between them, these and the usual ones have each system and architecture that Go builds for.
const others: List<Text> = [
  "linux/386", "linux/arm", "linux/arm64", "linux/loong64", "linux/mips", "linux/mipsle",
  "linux/mips64", "linux/mips64le", "linux/ppc64", "linux/ppc64le", "linux/riscv64", "linux/s390x",
  "darwin/amd64", "windows/386", "windows/arm64", "freebsd/amd64", "netbsd/amd64", "openbsd/amd64",
  "dragonfly/amd64", "solaris/amd64", "illumos/amd64", "aix/ppc64", "android/arm64", "ios/arm64",
  "plan9/amd64", "js/wasm", "wasip1/wasm",
]

// Reads a target such as linux/amd64, or with build tags linux/amd64,purego.
pub fn parse(text: Str) -> Target? {
  target = try split(text)
  known = (usual + others).filter_map(name => split(name))
  is_valid = known.any(each => each.system == target.system)
    and known.any(each => each.architecture == target.architecture)
    and not target.tags.has("")

  if is_valid { target } else { none }
}

fn split(text: Str) -> Target? {
  pieces = text.split(',').map(piece => Text(piece))
  (system, architecture) = pieces[0].cut('/')
  Target { system, architecture: try architecture, tags: pieces[1..] }
}

pub fn name(target: Target) -> Text {
  (["{target.system}/{target.architecture}"] + target.tags).join(",")
}

// Returns each usual target that builds a different set of files from the ones before it, and then
// each other target that it takes to build a changed file.
pub fn choose(before: Library, after: Library, changed: [File]) -> List<Target> {
  var by_files = Map<List<Bool>, Target>()
  for target in usual.filter_map(name => split(name)) {
    _ = by_files.get_or_insert(selection(before, target) + selection(after, target), target)
  }

  var chosen = by_files.values(), remaining = unbuilt(changed, chosen)
  for target in others.filter_map(name => split(name)) {
    if remaining.any(file => is_built(file, target)) {
      remaining.retain(file => not is_built(file, target))
      chosen.push(target)
    }
  }

  chosen
}

// A file that's marked `//go:build ignore` is never part of its package, so it's left out.
pub fn unbuilt(files: [File], targets: [Target]) -> List<File> {
  script = Target { system: "linux", architecture: "amd64", tags: ["ignore"] }
  plain = Target { ..script, tags: [] }
  files.filter(file => {
    is_script = is_built(file, script) and not is_built(file, plain)
    not is_script and not targets.any(target => is_built(file, target))
  })
}

fn selection(library: Library, target: Target) -> List<Bool> {
  library.packages.flat_map(package => package.files.map(file => is_built(file, target)))
}

fn is_built(file: File, target: Target) -> Bool { Go.read_header(file, target).is_built }

// Returns the files of `after` that are new or edited, and those of `before` that are gone.
pub fn changed_files(before: Library, after: Library) -> List<File> {
  was = files_by_place(before)
  now = files_by_place(after)
  var changed = List<File>()
  for place, file in now {
    if not (was.get(place) is some(earlier) and earlier.source == file.source) {
      changed.push(file)
    }
  }

  for place, file in was {
    if not now.has(place) { changed.push(file) }
  }

  changed
}

fn files_by_place(library: Library) -> Map<Text, read File> {
  var files = Map<Text, read File>()
  for package in library.packages {
    for file in package.files { files[file.path.trim_prefix(library.root.label)] = file }
  }

  files
}

expect parse("linux/arm64,purego")
  == Target { system: "linux", architecture: "arm64", tags: ["purego"] }

expect ["", "linux", "linux/", "linx/amd64", "linux/amd64,"].all(text => parse(text) is none)
