// These tests run the real main on a simulated disk. Those on one subject are in command/.
import server/scenarios { CommandResult }
import ./command/runs { Files, behind, edited, outcome, run, summary }

test "a removal and an addition are reported in full, with exit code 1" with scenarios {
  expect run("old new/", [
    ("old/a.go", "package lib\n\nfunc Old() \{}\n"),
    ("new/a.go", "package lib\n\nvar New int\n"),
  ])
    == CommandResult {
      exit_code: 1,
      stdout: `
        Breaking changes (1)
          old/a.go:3:6: lib.Old: it was removed
              Any code that names it stops compiling.
              For example: func _() { _ = lib.Old }

        Compatible changes (1)
          new/a.go:3:5: lib.New: it was added

        Judged for linux/amd64
        BREAKING: this release will break callers.

        `,
    }
}

test "a new module path or package name breaks imports, and nothing else" with scenarios {
  expect summary(run("old new", [
    ("old/go.mod", "module x.io/lib"),
    ("old/a.go", "package lib; func F() \{}"),
    ("new/go.mod", "module x.io/lib/v2"),
    ("new/a.go", "package library; func F() \{}"),
  ]))
    == (
      1,
      [
        "new/go.mod:1:1: x.io/lib: the module has a new path",
        "new/a.go:1:9: x.io/lib: the package has a new name",
      ],
    )
}

test "types that would read the same are written by import path, even the library's own"
    with scenarios {
  (go_mod, own) = each(("go.mod", "x.io/lib"), ("README", "lib"))
  files: Files = [
    (go_mod, "module x.io/lib"),
    ("a.go", `package lib; import "one/dep"; type T int; func F(T, dep.T) {}`),
    ("vendor/one/dep/a.go", "package dep; type T int"),
    ("vendor/two/dep/a.go", "package dep; type T int"),
  ]

  lines = run("old new", edited(files, "one", "two")).stdout.lines().map(line => Text(line.trim()))
  expect lines[2..4] == ["was: func({own}.T, one/dep.T)", "now: func({own}.T, two/dep.T)"]
  expect lines[5] == `For example: func _() { var _ func(lib.T, dep.T) = lib.F }`
}

test "a go.mod in just one version leaves the import path in doubt" with scenarios {
  files: Files = [
    ("with/go.mod", "module x.io/lib/v2"),
    ("with/a.go", "package lib"),
    ("without/a.go", "package lib"),
  ]

  expect summary(run(each("with without", "without with"), files))
    == (
      3,
      ["with/go.mod:1:1: x.io/lib/v2: the other version has no go.mod, and may have another path"],
    )
}

test "a folder with no library in it gets no all-clear" with scenarios {
  expect summary(run("old old", [("old/a.go", "package main; func main() \{}")]))
    == (3, ["the old version: it has no package that callers could import"])
}

test "a folder that can't be used ends the run with 2" with scenarios {
  expect run("old new", [("old/a.go", "package lib")])
    == CommandResult { exit_code: 2, stderr: "willbreak: \"new\": no such file or folder\n" }
  expect run("old old", [("old/go.mod", "")])
    == CommandResult { exit_code: 2, stderr: "willbreak: old/go.mod has no module path\n" }
  expect run("old", []).exit_code == 2
}

test "there's a verdict even if Go's type checker panics" with scenarios {
  result = run("old new", edited([("a.go", "package lib; type T int")], "T int", "T[P T[P]] = P"))
  expect result.exit_code == 3 and outcome(result).1 == "linux/amd64"
}

// If the file is the same in both versions, Go may be asked about it just to choose the targets.
test "wherever Go panics, what's been found is kept and no more is tried" with scenarios {
  (constraint, target) =
    each(("windows", "windows/amd64"), ("plan9", "plan9/amd64"), ("extra", "linux/amd64,extra"))
  (good, bad) = ("type T int", "type T[P T[P]] = P")
  (was, now, version) = each((bad, good, "old"), (good, bad, "new"), (bad, bad, "old"))
  (old_file, new_file) = (behind(constraint, was), behind(constraint, now))
  later = behind("later", bad)
  result = run("old new", [
    ("old/a.go", "package lib; var V int"),
    ("old/b.go", old_file),
    ("new/a.go", "package lib"),
    ("new/b.go", new_file),
    ("new/c.go", later),
  ])

  expect result.exit_code == 1 and outcome(result).1 == "linux/amd64 {target}"
  expect result.stdout.contains("old/a.go:1:18: lib.V: it was removed")
  expect result.stdout.contains("Undecided (1)\n  the {version} version for {target}: ")
}
