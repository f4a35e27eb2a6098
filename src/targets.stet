// The systems and architectures that Go builds for, and how a target is written.
import ./golang { Target }

const usual_names: List<Text> = ["linux/amd64", "darwin/arm64", "windows/amd64"]

// These are the rest of `go tool dist list`. Of two that build the same files, the first is judged.
const other_names: List<Text> = [
  "linux/386", "linux/arm", "linux/arm64", "linux/loong64", "linux/mips", "linux/mipsle",
  "linux/mips64", "linux/mips64le", "linux/ppc64", "linux/ppc64le", "linux/riscv64", "linux/s390x",
  "darwin/amd64", "windows/386", "windows/arm64", "freebsd/amd64", "netbsd/amd64", "openbsd/amd64",
  "dragonfly/amd64", "solaris/amd64", "illumos/amd64", "aix/ppc64", "android/arm64", "ios/arm64",
  "plan9/amd64", "js/wasm", "wasip1/wasm", "android/386", "android/amd64", "android/arm",
  "freebsd/386", "freebsd/arm", "freebsd/arm64", "ios/amd64", "netbsd/386", "netbsd/arm",
  "netbsd/arm64", "openbsd/386", "openbsd/arm", "openbsd/arm64", "openbsd/ppc64", "openbsd/riscv64",
  "plan9/386", "plan9/arm",
]

pub const usual: List<Target> = usual_names.filter_map(name => split(name))
pub const known: List<Target> = usual + other_names.filter_map(name => split(name))

// Reads a target such as linux/amd64, or with build tags linux/amd64,purego.
pub fn parse(text: Str) -> Target? {
  target = try split(text)
  is_valid = known.any(each => each.system == target.system)
    and known.any(each => each.architecture == target.architecture)
    and not target.tags.has("")

  if is_valid { target } else { none }
}

fn split(text: Str) -> Target? {
  pieces = text.split(',').map(piece => Text(piece))
  (system, architecture) = pieces[0].cut('/')
  Target { system, architecture: try architecture, tags: pieces[1..] }
}

pub fn name(target: Target) -> Text {
  (["{target.system}/{target.architecture}"] + target.tags).join(",")
}

expect parse("linux/arm64,purego")
  == Target { system: "linux", architecture: "arm64", tags: ["purego"] }

expect ["", "linux", "linux/", "linx/amd64", "linux/amd64,"].all(text => parse(text) is none)
