// These tests run the real main on a simulated disk. Those on one subject are in command/.
import server/scenarios { CommandResult }
import ./command/runs {
  Files, behind, edited, go_mod_with, go_mods, in_both, outcome, run, summary,
}
import ./command/samples { standard_library }

test "a removal and an addition are reported in full, with exit code 1" with scenarios {
  expect run("old new/", [
    ("old/a.go", "package lib\n\nfunc Old() \{}\n"),
    ("new/a.go", "package lib\n\nvar New int\n"),
  ])
    == CommandResult {
      exit_code: 1,
      stdout: `
        Breaking changes (1)
          old/a.go:3:6: lib.Old: it was removed
              Any code that names it stops compiling.
              For example: func _() { _ = lib.Old }

        Compatible changes (1)
          new/a.go:3:5: lib.New: it was added

        Judged for linux/amd64
        BREAKING: this release will break callers.

        `,
    }
}

test "what the go command leaves out of a module is left out" with scenarios {
  broken = "package"
  expect summary(run("old new", [
    ("old/a.go", "package lib"),
    ("old/nested/go.mod", "module nested"),
    ("old/nested/a.go", broken),
    ("new/a.go", "package lib"),
    ("new/a_test.go", broken),
    ("new/_a.go", broken),
    ("new/.git/a.go", broken),
    ("new/testdata/a.go", broken),
    ("new/vendor/unused/a.go", broken),
    ("new/generate.go", "//go:build ignore\n\npackage main"),
    ("new/generate_plan9.go", "//go:build ignore\n\npackage main"),
  ])) == (0, [])
}

test "a file of package documentation is skipped, even if it changes" with scenarios {
  notes = "// Notes for readers.\npackage documentation\n"
  expect summary(run("old new", [
    ("old/lib.go", "package lib\nfunc A() \{}"),
    ("old/doc.go", notes),
    ("new/lib.go", "package lib\nfunc A() \{}\nfunc B() \{}"),
    ("new/doc.go", each(notes, "package documentation\n\nMore notes.")),
  ])) == (0, ["new/lib.go:3:6: lib.B: it was added"])
}

test "a package may be called vendor" with scenarios {
  expect summary(run("old new", [
    ("old/a.go", "package lib"),
    ("old/api/vendor/a.go", "package vendor; var V int"),
    ("new/a.go", "package lib"),
    ("new/api/vendor/a.go", "package vendor"),
  ])) == (1, ["old/api/vendor/a.go:1:21: vendor.V: it was removed"])
}

test "imports come from the module, its vendor folder and --imports" with scenarios {
  source = `package lib; import (_ "x.io/lib/sub"; _ "v.io/dep"; _ "io"; _ "m.io/mod/part")`
  files: Files = [
    ("lib/go.mod", "module x.io/lib"),
    ("lib/a.go", source),
    ("lib/sub/a.go", "package sub"),
    ("lib/vendor/v.io/dep/a.go", `package dep; import _ "io"`),
    ("std/go.mod", "module std"),
    ("std/io/a.go", `package io; import _ "y.io/inner"`),
    ("std/io/with_c.go", `package io; import "C"`),
    ("std/vendor/y.io/inner/a.go", "package inner"),
    ("mod/go.mod", "module m.io/mod"),
    ("mod/part/a.go", "package part"),
  ]

  expect summary(run("lib lib -I std --imports mod", files)) == (0, [])
  expect summary(run("lib lib -I std", files))
    == (
      3,
      [
        "lib/a.go:1:64: the old version: it fails to type-check",
        "lib/a.go:1:64: the new version: it fails to type-check",
      ],
    )
}

test "an import that leads out of the folders, or to C, is undecided" with scenarios {
  source = "package lib; import \"{each("../outside", "/here/outside", "", "C", "a.go")}\""
  expect summary(run("old new", [
    ("old/a.go", "package lib"),
    ("new/a.go", source),
    ("outside/a.go", "package outside"),
  ])) == (3, ["new/a.go:1:21: the new version: it fails to type-check"])
}

test "a library with no go.mod can't import Go's internal packages" with scenarios {
  expect summary(run("old new -I std", [
    ("old/a.go", "package lib"),
    ("new/a.go", `package lib; import _ "internal/abi"`),
    ("std/go.mod", "module std"),
    ("std/internal/abi/a.go", "package abi"),
  ])) == (3, ["new/a.go:1:23: the new version: it fails to type-check"])
}

test "a new module path or package name breaks imports, and nothing else" with scenarios {
  expect summary(run("old new", [
    ("old/go.mod", "module x.io/lib"),
    ("old/a.go", "package lib; func F() \{}"),
    ("new/go.mod", "module x.io/lib/v2"),
    ("new/a.go", "package library; func F() \{}"),
  ]))
    == (
      1,
      [
        "new/go.mod:1:1: x.io/lib: the module has a new path",
        "new/a.go:1:9: x.io/lib: the package has a new name",
      ],
    )
}

test "types that would read the same are written by import path, even the library's own"
    with scenarios {
  (go_mod, own) = each(("go.mod", "x.io/lib"), ("README", "lib"))
  files: Files = [
    (go_mod, "module x.io/lib"),
    ("a.go", `package lib; import "one/dep"; type T int; func F(T, dep.T) {}`),
    ("vendor/one/dep/a.go", "package dep; type T int"),
    ("vendor/two/dep/a.go", "package dep; type T int"),
  ]

  lines = run("old new", edited(files, "one", "two")).stdout.lines().map(line => Text(line.trim()))
  expect lines[2..4] == ["was: func({own}.T, one/dep.T)", "now: func({own}.T, two/dep.T)"]
  expect lines[5] == `For example: func _() { var _ func(lib.T, dep.T) = lib.F }`
}

test "a go.mod in just one version leaves the import path in doubt" with scenarios {
  files: Files = [
    ("with/go.mod", "module x.io/lib/v2"),
    ("with/a.go", "package lib"),
    ("without/a.go", "package lib"),
  ]

  expect summary(run(each("with without", "without with"), files))
    == (
      3,
      ["with/go.mod:1:1: x.io/lib/v2: the other version has no go.mod, and may have another path"],
    )
}

test "a package that go build would refuse is undecided" with scenarios {
  other = each("package other", "//go:build (\n\npackage lib", "package lib; func F[T any]() \{}")
  expect summary(run("old new", [
    ("old/go.mod", "module lib\ngo 1.17"),
    ("old/a.go", "package lib"),
    ("new/go.mod", "module lib\ngo 1.17"),
    ("new/a.go", "package lib"),
    ("new/b.go", other),
  ])).0 == 3
}

test "a function needs a body, unless there's assembly" with scenarios {
  source = "package lib\nfunc A() \{}"
  expect run("old new", edited([("lib.go", source), ("lib_amd64.s", "")], ` {}`, "")).exit_code == 0
  expect run("old new", edited([("lib.go", source)], ` {}`, "")) == CommandResult {
    exit_code: 3,
    stdout: `
      Undecided (1)
        new/lib.go:2:6: the new version: it fails to type-check
            missing function body

      Judged for linux/amd64
      UNDECIDED: this release may break callers.

      `,
  }
}

test "one architecture may lose its assembly, though no Go file changes" with scenarios {
  expect summary(run("old new", [
    ("old/a.go", "package lib; func A()"),
    ("old/a_amd64.s", ""),
    ("old/a_s390x.s", ""),
    ("new/a.go", "package lib; func A()"),
    ("new/a_amd64.s", ""),
  ])) == (3, ["new/a.go:1:19: the new version: it fails to type-check"])
}

test "a body that's replaced with assembly is undecided, unless every target has some"
    with scenarios {
  (assembly, exit_code, targets) =
    each(("new/a_amd64.s", 3, "linux/amd64 darwin/arm64"), ("new/a.s", 0, "linux/amd64"))

  result = run("old new", [
    ("old/a.go", `package lib; func A() {}`),
    ("new/a.go", "package lib; func A()"),
    (assembly, ""),
  ])

  expect outcome(result) == (exit_code, targets)
  expect result.stdout.contains("missing function body\n      Only for darwin/arm64.")
    == (exit_code == 3)
}

test "a folder with no library in it gets no all-clear" with scenarios {
  expect summary(run("old old", [("old/a.go", "package main; func main() \{}")]))
    == (3, ["the old version: it has no package that callers could import"])
}

test "a folder that can't be used ends the run with 2" with scenarios {
  expect run("old new", [("old/a.go", "package lib")])
    == CommandResult { exit_code: 2, stderr: "willbreak: \"new\": no such file or folder\n" }
  expect run("old old", [("old/go.mod", "")])
    == CommandResult { exit_code: 2, stderr: "willbreak: old/go.mod has no module path\n" }
  expect run("old", []).exit_code == 2
}

test "a package of the library's own may be called unsafe" with scenarios {
  expect summary(run("lib lib", [("lib/unsafe/a.go", "package unsafe; type Pointer int")]))
    == (0, [])
}

test "there's a verdict even if Go's type checker panics" with scenarios {
  result = run("old new", edited([("a.go", "package lib; type T int")], "T int", "T[P T[P]] = P"))
  expect result.exit_code == 3 and outcome(result).1 == "linux/amd64"
}

// If the file is the same in both versions, Go may be asked about it just to choose the targets.
test "wherever Go panics, what's been found is kept and no more is tried" with scenarios {
  (constraint, target) =
    each(("windows", "windows/amd64"), ("plan9", "plan9/amd64"), ("extra", "linux/amd64,extra"))
  (good, bad) = ("type T int", "type T[P T[P]] = P")
  (was, now, version) = each((bad, good, "old"), (good, bad, "new"), (bad, bad, "old"))
  (old_file, new_file) = (behind(constraint, was), behind(constraint, now))
  later = behind("later", bad)
  result = run("old new", [
    ("old/a.go", "package lib; var V int"),
    ("old/b.go", old_file),
    ("new/a.go", "package lib"),
    ("new/b.go", new_file),
    ("new/c.go", later),
  ])

  expect result.exit_code == 1 and outcome(result).1 == "linux/amd64 {target}"
  expect result.stdout.contains("old/a.go:1:18: lib.V: it was removed")
  expect result.stdout.contains("Undecided (1)\n  the {version} version for {target}: ")
}

const uses_x = "package lib\n\nimport \"example.com/lib/internal/x\"\n\nfunc F() \{ x.G() }\n"
const package_x = `package x; func G() {}`

test "an import of a folder that's now another module, or is gone, is undecided" with scenarios {
  library = go_mods + in_both([("lib.go", uses_x)]) + [("old/internal/x/x.go", package_x)]
  nested: Files = [
    ("new/internal/x/x.go", package_x),
    ("new/internal/x/go.mod", "module example.com/lib/internal/x"),
  ]

  stale: Files = [("stale/example.com/lib/internal/x/x.go", package_x)]
  (others, options) = each((nested, ""), (stale, "--imports stale"))
  expect run("old new {options}", library + others) == CommandResult {
    exit_code: 3,
    stdout: `
      Undecided (1)
        new/lib.go:3:8: the new version: it fails to type-check
            could not import example.com/lib/internal/x (the library has no such package)

      Judged for linux/amd64
      UNDECIDED: this release may break callers.

      `,
  }
}

// What the library has where example.com/lib/PATH would be. `is_there` says if Go would find it.
table Remnant  | path: Str      | is_there: Bool | files: Str {
  package      | "sub/x"        | true           | "sub/x/a.go"
  unlisted     | "_sub/x"       | true           | "_sub/x/a.go"
  test_data    | "testdata/x"   | true           | "testdata/x/a.go"
  nothing      | "sub/x"        | false          | "sub/a.go"
  only_tests   | "sub/x"        | false          | "sub/x/a_test.go"
  only_scripts | "sub/x"        | false          | "sub/x/script.go"
  module       | "sub/x"        | false          | "sub/x/a.go sub/x/go.mod"
  in_module    | "sub/x"        | false          | "sub/x/a.go sub/go.mod"
  both         | "_sub/x"       | false          | "_sub/x/a.go _sub/go.mod"
  in_vendor    | "sub/vendor/x" | false          | "sub/vendor/x/a.go"
  roundabout   | "sub/../sub/x" | false          | "sub/x/a.go"
}

fn Remnant.library(self, requirement: Str, importer: Str) -> Files {
  import_x = "package lib; import _ \"example.com/lib/{@path}\""
  var files: Files = [
    ("lib/go.mod", go_mod_with(requirement)),
    ("lib/use/a.go", `package lib; import _ "dep"`),
    ("lib/vendor/dep/a.go", "package lib"),
    ("lib/{importer}/import.go", import_x),
    ("lib/vendor/example.com/lib/{@path.replace("sub/../", "")}/a.go", "package x"),
    ("stale/example.com/lib/{@path.replace("sub/../", "")}/a.go", "package x"),
  ]

  for name in @files.words() {
    files.push(
      (
        "lib/{name}",
        match name.cut_last('/').1 {
          some("go.mod") => "module example.com/lib/{name.trim_suffix("/go.mod")}"
          some("script.go") => behind("ignore", "")
          else => "package x"
        },
      )
    )
  }

  files
}

test "no other copy stands in for a package at the library's own path" with scenarios {
  remnant = each(Remnant.all)
  (requirement, importer, options) = each(
    ("", "use", ""),
    ("", "vendor/dep", "--modules stale"),
    ("require example.com/lib/su v1.0.0\nrequire example.com/lib/sub/x/y v1.0.0", "use", ""),
    ("replace example.com/lib/sub => ./sub", "use", ""),
  )

  result = run("lib lib -I stale {options}", remnant.library(requirement, importer))
  error = "could not import example.com/lib/{remnant.path} (the library has no such package)"
  expect (result.exit_code, result.stdout.contains(error))
    == if remnant.is_there { (0, false) } else { (3, true) }
}

test "a copy may stand in at the library's own path if a required module could hold it"
    with scenarios {
  path = each("example.com", "example.com/lib/sub", `"example.com/lib/sub/x"`)
  requirement = each("require {path} v1.0.0", "require (\n\t{path} latest // indirect\n)")
  remnant = each(Remnant.nothing, :in_module)
  expect run("lib lib", remnant.library(requirement, "use")).exit_code == 0
}

test "no copy stands in for the library's top, but one may for a longer module path"
    with scenarios {
  (path, exit_code) = each(("example.com/lib", 3), ("example.com/library", 0))
  files: Files = [
    ("lib/go.mod", go_mod_with("")),
    ("lib/sub/a.go", "package sub; import _ \"{path}\""),
    ("stale/{path}/a.go", "package lib"),
  ]

  expect run("lib lib -I stale", files).exit_code == exit_code
}

test "only the standard library gets its vendored copy of a package that the library lacks"
    with scenarios {
  (imports, exit_code) = each((`_ "net"`, 0), (`_ "net"; _ "golang.org/x/net/dns"`, 3))
  files: Files = [
    ("lib/go.mod", "module golang.org/x/net"),
    ("lib/a.go", "package lib; import ({imports})"),
  ]

  result = run("lib lib -I std {each("", "--modules std")}", files + standard_library)
  expect result.exit_code == exit_code and not result.stdout.contains("std/")
}
