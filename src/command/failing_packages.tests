// Which packages are judged on a target where some of the old version's fail to type-check.
import random
import server/scenarios { CommandResult }
import ./runs { Files, behind, declaring, go_mods, in_both, outcome, requiring, run, summary }
import ./samples { base_gains_method, broken_hook, hook_file, old_dep }

const std_with_flock: Files = [
  ("std/go.mod", "module std"),
  ("std/syscall/syscall.go", `package syscall; func Getpid() int { return 1 }`),
  ("std/syscall/flock.go", "//go:build unix\n\npackage syscall; func Flock(fd, how int) \{}"),
]

fn beside_lock_command(was: Str, now: Str) -> CommandResult {
  command = `package main; import "syscall"; func main() { syscall.Flock(0, 0) }`
  library: Files = [("old/lib.go", "package lib\n\n{was}"), ("new/lib.go", "package lib\n\n{now}")]
  files = go_mods + in_both([("cmd/lock/main.go", command)]) + library + std_with_flock
  run("old new --imports std", files)
}

// What may be wrong with a package on one target. `is_fatal` says that Go would refuse it too.
table Flaw       | is_fatal: Bool | code: Str {
  lacks_name     | true           | `var _ = missing`
  mistyped       | true           | `var _ int = "text"`
  unparsed       | true           | `func (`
  unbuilt_import | true           | `import _ "dep/elsewhere"`
  broken_import  | true           | `import _ "dep/broken"`
  lacks_both     | true           | `import "io"; func _(io.Reader) { missing() }`
  mistyped_too   | true           | `import "io"; var _ io.Reader; var _ int = "text"`
  unsupplied     | false          | `import "io"; var _ io.Reader`
  other_name     | false          | `import "x.io/go-yaml"; var _ = yaml.Version`
  dot_import     | false          | `import . "io"; var _ Reader; var _ [SeekEnd]int`
  embedded       | false          | `import "sync"; type l struct{ sync.Mutex }; var _ = v.Lock; var v l`
  indirect       | false          | `import "dep/writes"; func _(w writes.Writer) { w.Write(nil) }`
}

// A package may import those that come after it.
table Part | folder: Str  | clause: Str | is_public: Bool {
  command  | "cmd/t"      | "main"      | false
  first    | "first"      | "first"     | true
  skipped  | "exp"        | "exp"       | false
  second   | "second"     | "second"    | true
  inner    | "internal/x" | "x"         | false
}

type Edit = nothing | adds_method | drops_helper
data Drawn { flaw: Flaw?, change: Edit, old_imports: List<Part>, new_imports: List<Part> }

fn draw(part: Part, edit rng: random.Rng) -> Drawn {
  later = Part.all.filter(other => Int(other) > Int(part))
  old_imports = later.filter(_ => rng.below(5) == 0)
  Drawn {
    flaw: Flaw.all.get(rng.below(3 * Flaw.all.size)),
    change: Edit.all.get(rng.below(5)) else :nothing,
    new_imports: if rng.below(3) == 0 { later.filter(_ => rng.below(2) == 0) } else { old_imports },
    old_imports,
  }
}

// Only a.go changes, and only b.go is behind the constraint.
fn drawn_files(parts: [Drawn], constraint: Str) -> Files {
  var files = go_mods + in_both([
    ("vendor/dep/elsewhere/a.go", behind("!{constraint}", "")),
    ("vendor/dep/broken/a.go", "package broken; var V missing"),
    ("vendor/dep/writes/a.go", `package writes; import "io"; type Writer interface{ io.Writer }`),
  ])

  for part in Part.all {
    drawn = parts[Int(part)]
    for (version, imports, change) in [
      ("old", drawn.old_imports, Edit.nothing),
      ("new", drawn.new_imports, drawn.change),
    ] {
      var common = "package {part.clause} // {version}\n"
      for other in imports { common.add("import _ \"example.com/lib/{other.folder}\"\n") }
      common.add("type base interface\{ {if change == :adds_method { "M()" } else { "" }} }\n")
      if change != :drops_helper { common.add("var helper int\n") }

      special = "//go:build {constraint}\n\npackage {part.clause}\n{drawn.flaw?.code else ""}\n"
      files.push(("{version}/{part.folder}/a.go", common))
      files.push(("{version}/{part.folder}/b.go", special + "type Hook base; var _ = helper"))
    }
  }

  files
}

// Returns what's compiled along with a package, including itself.
fn compiled(parts: [Drawn], part: Part, is_new: Bool) -> List<Drawn> {
  drawn = parts[Int(part)]
  imports = if is_new { drawn.new_imports } else { drawn.old_imports }
  [drawn] + imports.flat_map(other => compiled(parts, other, is_new))
}

test "a command that fails on Windows doesn't hide that the library now does" with scenarios {
  now = "import \"syscall\"\n\nfunc F() \{ syscall.Flock(0, 0) }"
  expect beside_lock_command(`func F() {}`, now) == CommandResult {
    exit_code: 3,
    stdout: `
      Undecided (1)
        new/lib.go:5:20: the new version: it fails to type-check
            undefined: syscall.Flock
            Only for windows/amd64.

      Judged for linux/amd64 windows/amd64
      UNDECIDED: this release may break callers.

      `,
  }
}

test "a command that already failed on Windows raises no alarm there" with scenarios {
  was = `import "syscall"; func F(a int) int { return syscall.Getpid() }`
  expect beside_lock_command(was, was.replace("(a", "(b")) == CommandResult {
    stdout: `
      Nothing that's exported has changed.
      Judged for linux/amd64 windows/amd64
      ALL CLEAR: this release won't break callers.

      `,
  }
}

test "a command's import doesn't hide a break behind a tag" with scenarios {
  files = base_gains_method([
    hook_file("extra"),
    ("cmd/t/main.go", `package main; func main() {}`),
    ("cmd/t/extra.go", "//go:build extra\n\npackage main; import _ \"other.org/dep\""),
  ])

  expect run("old new", files) == CommandResult {
    exit_code: 1,
    stdout: broken_hook("extra", 5) + `
      Judged for linux/amd64 linux/amd64,extra
      BREAKING: this release will break callers.

      `,
  }
}

test "a public package that only lacks an import is judged, and that's undecided" with scenarios {
  (path, source) = hook_file("extra", "import \"io\"\n\n")
  files = base_gains_method([(path, "{source}\nvar _ io.Reader\n")])
  expect run("old new", files) == CommandResult {
    exit_code: 1,
    stdout: broken_hook("extra", 7) + `
      Undecided (2)
        old/hook.go:5:8: the old version: it fails to type-check
            could not import io (it isn't in the supplied folders; add one with --imports)
            Only for linux/amd64,extra.
        new/hook.go:5:8: the new version: it fails to type-check
            could not import io (it isn't in the supplied folders; add one with --imports)
            Only for linux/amd64,extra.

      Judged for linux/amd64 linux/amd64,extra
      BREAKING: this release will break callers.

      `,
  }
}

test "each package is judged on a target just if it may have callers there" (seed: Int)
    with scenarios {
  set_time_limit(120s)
  var rng = random.new(seed)
  for (constraint, target) in [("extra", "linux/amd64,extra"), ("plan9", "plan9/amd64")] {
    parts = Part.all.map(part => draw(part, edit rng))
    var judged = Part.all.filter(part => {
      flaws = compiled(parts, part, is_new: false).filter_map(drawn => drawn.flaw)
      flaws.all(flaw => part.is_public and not flaw.is_fatal)
    })

    if not judged.any(part => part.is_public) { judged.clear() }
    broken = judged.filter(part => part.is_public and parts[Int(part)].change == :adds_method)
    is_undecided = judged.any(part => {
      compiled(parts, part, is_new: false).any(drawn => drawn.flaw is not none)
        or compiled(parts, part, is_new: true)
          .any(drawn => drawn.flaw is not none or drawn.change == :drops_helper)
    })

    result = run("old new --skip exp", drawn_files(parts, constraint))
    changes = summary(result).1.filter(line => not line.ends_with("it fails to type-check"))
    expect (parts, changes.map(line => Text(line.words().list()[1])))
      == (parts, broken.map(part => "{part.clause}.Hook.M:"))
    expect (parts, result.stdout.contains("Undecided (")) == (parts, is_undecided)
    expect (parts, outcome(result).1.ends_with(target)) == (parts, not judged.is_empty())
  }
}

test "a package that fails on one target is judged on the next that builds the same files"
    with scenarios {
  code = each(
    "const _ int = 1 << 40",
    `import "dep"; var _ dep.Word`,
    `import . "dep"; var _ Word`,
    `import "x.io/go-yaml"; var _ = yaml.V; const _ int = 1 << 40`,
  )

  hook = behind("linux && !amd64", "{code}; type Hook base")
  files = base_gains_method([
    ("hook.go", hook),
    ("other/a.go", "package other"),
    ("vendor/dep/a.go", "package dep"),
    ("vendor/dep/a_arm64.go", "package dep; type Word int"),
    ("cmd/a.go", "package main"),
    ("cmd/b.go", "//go:build linux && !amd64\n\npackage main; {each("", "var _ = missing")}"),
  ])

  expect outcome(run("old new", files)) == (1, "linux/amd64 linux/386 linux/arm64")
}

test "a package that needs 64 bits is judged on arm64, though 386 was judged without it"
    with scenarios {
  hook = declaring("lib", ["const big int = 1 << 40", `type Hook interface{ base }`])
  files = base_gains_method([
    ("hook.go", "//go:build linux && !amd64\n\n{hook}"),
    ("util/util.go", declaring("util", [`func Help() {}`])),
  ])

  expect run("old new", files) == CommandResult {
    exit_code: 1,
    stdout: `
      Breaking changes (1)
        new/hook.go:7:6: lib.Hook.B: the method was added to an interface that outsiders can implement
            It comes by embedding from new/lib.go:3:27.
            Only for linux/arm64.
            Code that uses a type of its own as this interface stops compiling, until that type has the method.
            For example: func _(v interface{ A() }) { var _ lib.Hook = v }

      Judged for linux/amd64 linux/386 linux/arm64
      BREAKING: this release will break callers.

      `,
  }
}

test "a package with no callers on a target counts there once a judged one imports it"
    with scenarios {
  lock = declaring("lock", [`import "syscall"`, `func Take() { syscall.Flock(0, 0) }`])
  files = go_mods + in_both([("lock/lock.go", lock)]) + [
    ("old/lib.go", declaring("lib", [`func F() {}`])),
    ("new/lib.go", declaring("lib", [`import "example.com/lib/lock"`, `func F() { lock.Take() }`])),
  ]

  expect run("old new --imports std", files + std_with_flock) == CommandResult {
    exit_code: 3,
    stdout: `
      Undecided (1)
        new/lock/lock.go:5:23: the new version: it fails to type-check
            undefined: syscall.Flock
            Only for windows/amd64.

      Judged for linux/amd64 windows/amd64
      UNDECIDED: this release may break callers.

      `,
  }
}

test "a missing module is reported even if just a command needs it there" with scenarios {
  files = requiring(old_dep, old_dep) + in_both([
    ("cmd/a.go", "//go:build extra\n\npackage main; import \"example.com/dep\"; var _ dep.T"),
  ])

  // The library itself may not even be built there.
  source = behind(each("gc", "!extra"), "var was int")
  changed: Files = [
    ("old/lib.go", source),
    ("new/lib.go", source),
    ("old/cmd/b.go", "package main"),
    ("new/cmd/b.go", "package main // edited"),
  ]

  result = run("old new --modules old", files + changed)
  expect outcome(result) == (3, "linux/amd64 linux/amd64,extra")
  expect summary(result).1[0].ends_with("the module wasn't supplied")
}
