// Chooses the build tags to try for a file, and the target to try them on.
import ./constraints { Constraint, fewest, read_constraint }
import ./golang { File, Target, is_built }

// Go reserves these for systems and architectures, including some that it doesn't build for.
const platform_names: List<Text> = [
  "aix", "android", "darwin", "dragonfly", "freebsd", "hurd", "illumos", "ios", "js", "linux",
  "nacl", "netbsd", "openbsd", "plan9", "solaris", "unix", "wasip1", "windows", "zos", "386",
  "amd64", "amd64p32", "arm", "armbe", "arm64", "arm64be", "loong64", "mips", "mipsle", "mips64",
  "mips64le", "mips64p32", "mips64p32le", "ppc", "ppc64", "ppc64le", "riscv", "riscv64", "s390",
  "s390x", "sparc", "sparc64", "wasm",
]

fn may_set(tag: Str) -> Bool {
  is_go_version = tag.cut('.').0 == "go1"
  tag != "ignore" and not platform_names.has(tag) and not is_go_version
}

// Returns each tag that the file names, and the fewest that it needs together, on the first of
// `platforms` where they switch it on or off.
pub fn switching_targets(file: File, platforms: [Target]) -> List<Target> {
  constraint = read_constraint(file)
  var mixes: List<List<Text>> = constraint.tags().filter(tag => may_set(tag)).map(tag => [tag])
  if mixes.size > 1 {
    needs = platforms.map(platform => needed_tags(file, constraint, platform))
    if fewest(needs) is some(tags) and tags.size > 1 { mixes.push(tags) }
  }

  mixes.filter_map(tags => {
    Target { ..try platforms.first_where(platform => switches(tags, file, platform)), tags }
  })
}

pub fn builds_with_some_tags(file: File, platform: Target) -> Bool {
  is_built(file, platform) or needed_tags(file, read_constraint(file), platform) is not none
}

// Returns none if no tags build the file there, which may be because of its name.
fn needed_tags(file: File, constraint: Constraint, platform: Target) -> List<Text>? {
  var rest = copy constraint
  for tag in constraint.tags() {
    // Go sets some tags by itself, such as gc, so it has to be asked.
    probe = File { path: "probe.go", source: concat(["//go:build {tag}\n\npackage probe"]) }
    if not may_set(tag) or not switches([tag], probe, platform) {
      rest = rest.given(tag, is_built(probe, platform))
    }
  }

  tags = try rest.fewest_tags()
  if is_built(file, Target { ..platform, tags }) { tags } else { none }
}

pub fn switches(tags: [Text], file: File, platform: Target) -> Bool {
  is_built(file, Target { ..platform, tags }) != is_built(file, platform)
}
