// Which systems and architectures a release is judged for.
import server/scenarios
import ./runs { Files, run, summary }
import ./samples { Item }

fn with_constraints(was: Str, now: Str) -> (Int, List<Text>) {
  old_file = "//go:build {was}\n\npackage lib; func F() \{}"
  new_file = "//go:build {now}\n\npackage lib; func F() \{}"
  summary(run("old new", [
    ("old/a.go", "package lib"),
    ("old/b.go", old_file),
    ("new/a.go", "package lib"),
    ("new/b.go", new_file),
  ]))
}

// netbsd stands for each system that no constraint below names.
type System = linux | windows | freebsd | plan9 | netbsd

table Constraint | line: Str {
  always_built   | "linux || !linux"
  only_linux     | "linux"
  not_linux      | "!linux"
  only_freebsd   | "freebsd"
  two_systems    | "linux || freebsd"
  not_plan9      | "!plan9"
  neither        | "!windows && !freebsd"
  script         | "ignore"
}

table builds(constraint: Constraint, system: System) -> Bool {
  :always_built | _                    => true
  :only_linux   | :linux               => true
  :not_linux    | :linux               => false
  :not_linux    | _                    => true
  :only_freebsd | :freebsd             => true
  :two_systems  | :linux or :freebsd   => true
  :not_plan9    | :plan9               => false
  :not_plan9    | _                    => true
  :neither      | :windows or :freebsd => false
  :neither      | _                    => true
  _             | _                    => false
}

type FileNumber = Int where 0 <= it < 3
data Placement { file: FileNumber, is_strict: Bool }

// Each item is in one of three files, and each file has a constraint.
data Layout { constraints: [Constraint; 3], placements: [Placement; 3] }

fn Layout.files(self, folder: Str) -> Map<Text, Text> {
  var files = Map<Text, Text>()
  files["{folder}/doc.go"] = "package lib"
  for number, constraint in @constraints {
    files["{folder}/f{number}.go"] = "//go:build {constraint.line}\n\npackage lib"
  }

  for item in Item.all {
    placement = @placements[Int(item)]
    code = if placement.is_strict { item.strict } else { item.lax }
    files["{folder}/f{placement.file}.go"].add("\n{code}")
  }

  files
}

fn Layout.offers(self, item: Item, system: System) -> Bool {
  builds(@constraints[@placements[Int(item)].file], system)
}

// Returns the subject and the headline of each change that breaks callers on some system.
fn breaking_changes(was: Layout, now: Layout) -> Set<Text> {
  var changes = Set<Text>()
  for system in System.all {
    for item in Item.all {
      if not was.offers(item, system) { continue }

      strictness = (was.placements[Int(item)].is_strict, now.placements[Int(item)].is_strict)
      changes.add(match (item, strictness) {
        _ if not now.offers(item, system) => "lib.{item.text}: it was removed"
        (:method, (false, true)) => "lib.T.M: the method now needs a pointer receiver"
        (:interface, (true, false)) => "lib.I.M: the method can no longer be selected"
        (:interface, (false, true)) =>
          "lib.I.M: the method was added to an interface that outsiders can implement"
        else => continue
      })
    }
  }

  changes
}

test "a change for one system is found, and is said to be for that one" with scenarios {
  (system, target) =
    each(("windows", "windows/amd64"), ("plan9", "plan9/amd64"), ("arm", "linux/arm"))
  result = run("old new", [
    ("old/a.go", "package lib"),
    ("old/a_{system}.go", `package lib; func F() {}`),
    ("new/a.go", "package lib"),
  ])

  expect result.exit_code == 1 and result.stdout.contains("Only for {target}.")
}

test "moving a function between one system's files raises nothing" with scenarios {
  source = `package lib; func F() {}`
  expect summary(run("old new", [("old/a_plan9.go", source), ("new/b_plan9.go", source)]))
    == (0, [])
}

test "a changed file that none of the named targets builds is undecided" with scenarios {
  files: Files = [
    ("old/a.go", "package lib"),
    ("old/b.go", "//go:build extra\n\npackage lib; var V int"),
    ("new/a.go", "package lib"),
    ("new/b.go", "//go:build extra\n\npackage lib"),
  ]

  expect summary(run("old old", files)) == (0, [])
  expect summary(run("old new --target linux/amd64", files))
    == (3, ["new/b.go: the file changed, but isn't built for any target that was judged"])
  expect summary(run("old new --target linux/amd64,extra", files))
    == (1, ["old/b.go:3:18: lib.V: it was removed"])
  expect run("old new --target linux", files).exit_code == 2
}

test "an edit to a //go:build line is judged for what used to build the file" with scenarios {
  now = each("linux", "ignore")
  (code, headlines) = with_constraints(each("plan9", "windows && extra"), now)
  expect code == 1 and headlines[0] == "old/b.go:3:19: lib.F: it was removed"

  (unbuilt_code, unbuilt_headlines) = with_constraints("!go1.21", now)
  expect unbuilt_code == 3
    and unbuilt_headlines[0]
      == "old/b.go: the file changed, but isn't built for any target that was judged"
}

test "a system can lose code whose files are all built for other systems" with scenarios {
  removed = "old/b.go:3:19: lib.F: it was removed"
  expect with_constraints("linux || freebsd", "linux") == (1, [removed])

  source = `package lib; func F() {}`
  result = run("old new", [
    ("old/a.go", source),
    ("new/a.go", "package lib"),
    ("new/b.go", "//go:build !plan9\n\n{source}"),
  ])

  expect result.exit_code == 1 and result.stdout.contains("Only for plan9/amd64.")
}

test "a change to a common file can break one system's unchanged file" with scenarios {
  embedder = `package lib; type T struct{ base }`
  expect summary(run("old new", [
    ("old/a.go", `package lib; type base int; func (base) M() {}`),
    ("old/a_freebsd.go", embedder),
    ("new/a.go", `package lib; type base int; func (*base) M() {}`),
    ("new/a_freebsd.go", embedder),
  ])) == (1, ["new/a_freebsd.go:1:19: lib.T.M: the method now needs a pointer receiver"])
}

test "a vendored file can change for just one system" with scenarios {
  source = `package lib; import "dep"; type I = dep.I`
  elsewhere = "//go:build !plan9\n\npackage dep; type I any"
  (code, headlines) = summary(run("old new", [
    ("old/a.go", source),
    ("old/vendor/dep/a.go", elsewhere),
    ("old/vendor/dep/a_plan9.go", `package dep; type I interface{}`),
    ("new/a.go", source),
    ("new/vendor/dep/a.go", elsewhere),
    ("new/vendor/dep/a_plan9.go", `package dep; type I interface{ M() }`),
  ]))

  expect code == 1 and headlines[0].starts_with("new/vendor/dep/a_plan9.go:1:32: dep.I.M")
}

test "a common file can start to use what an import lacks on a usual system" with scenarios {
  expect summary(run("old new -I std", [
    ("old/a.go", "package lib"),
    ("new/a.go", `package lib; import "syscall"; var _ = syscall.Kill`),
    ("std/syscall/a.go", "package syscall"),
    ("std/syscall/b.go", "//go:build unix\n\npackage syscall; func Kill()"),
  ])) == (3, ["new/a.go:1:48: the new version: it fails to type-check"])
}

test "renaming a parameter raises nothing on a less common target" with scenarios {
  expect summary(run("old new", [
    ("old/a_freebsd_arm64.go", `package lib; func F(a int) {}`),
    ("new/a_freebsd_arm64.go", `package lib; func F(b int) {}`),
  ])) == (0, [])
}

test "a system that the library never worked on raises nothing" with scenarios {
  common = `package lib; func F(a int) { f(a) }`
  helper = "//go:build linux || darwin || windows\n\npackage lib; func f(a int) \{}"
  new_common = common.replace("(a", "(b")
  new_helper = helper.replace("(a", "(b")
  expect summary(run("old new", [
    ("old/a.go", common),
    ("old/b.go", helper),
    ("new/a.go", new_common),
    ("new/b.go", new_helper),
  ])) == (0, [])
}

test "a library that needs 64 bits is still judged for another such architecture" with scenarios {
  generic = "//go:build !amd64\n\npackage lib; const _ int = 1 << 40; type I = i"
  result = run("old new", [
    ("old/a.go", `package lib; type i interface{}`),
    ("old/b_linux.go", generic),
    ("new/a.go", `package lib; type i interface{ M() }`),
    ("new/b_linux.go", generic),
  ])

  expect result.exit_code == 1 and result.stdout.contains("Only for linux/arm64.")
}

test "the report has just the changes that break callers on some system, each where it's declared" (
  was: Layout,
  other: Layout,
  keeps_constraints: [Bool; 3],
) with scenarios {
  set_time_limit(120s)
  var now = copy other
  for at, is_kept in keeps_constraints {
    if is_kept { now.constraints[at] = was.constraints[at] }
  }

  var files = was.files("old")
  for path, source in now.files("new") { files[path] = source }
  result = run("old new", files.map((path, source) => (path, source)))

  var listed = Set<Text>()
  first_section = result.stdout.cut_text("\n\n").0
  for line in first_section.lines() {
    if not first_section.starts_with("Breaking") or not line.starts_with("  ") or line[2] == ' ' {
      continue
    }

    [path, row, column, subject, headline] =
      line.trim().split(':').list() else panic("it's a headline")
    listed.add("{subject.trim()}:{headline}")
    at = ((row.to_int() else 0) - 1, (column.to_int() else 0) - 1)
    expect files[path].lines()[at.0][at.1] == subject[subject.size - 1]
  }

  expected = breaking_changes(was, now)
  expect listed == expected
  expect result.exit_code == if expected.is_empty() { 0 } else { 1 }
}
