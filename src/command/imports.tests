// Where an import is found, and when no copy of it will do.
import server/scenarios { CommandResult }
import ./runs { Files, behind, declaring, go_mod_with, go_mods, in_both, requiring, run, summary }
import ./samples { standard_library }

const uses_x = "package lib\n\nimport \"example.com/lib/internal/x\"\n\nfunc F() \{ x.G() }\n"
const package_x = `package x; func G() {}`

// What the library has where example.com/lib/PATH would be. `is_there` says if Go would find it.
table Remnant  | path: Str      | is_there: Bool | files: Str {
  package      | "sub/x"        | true           | "sub/x/a.go"
  unlisted     | "_sub/x"       | true           | "_sub/x/a.go"
  test_data    | "testdata/x"   | true           | "testdata/x/a.go"
  nothing      | "sub/x"        | false          | "sub/a.go"
  only_tests   | "sub/x"        | false          | "sub/x/a_test.go"
  only_scripts | "sub/x"        | false          | "sub/x/script.go"
  module       | "sub/x"        | false          | "sub/x/a.go sub/x/go.mod"
  in_module    | "sub/x"        | false          | "sub/x/a.go sub/go.mod"
  both         | "_sub/x"       | false          | "_sub/x/a.go _sub/go.mod"
  in_vendor    | "sub/vendor/x" | false          | "sub/vendor/x/a.go"
  roundabout   | "sub/../sub/x" | false          | "sub/x/a.go"
}

fn Remnant.library(self, requirement: Str, importer: Str) -> Files {
  import_x = "package lib; import _ \"example.com/lib/{@path}\""
  var files: Files = [
    ("lib/go.mod", go_mod_with(requirement)),
    ("lib/use/a.go", `package lib; import _ "dep"`),
    ("lib/vendor/dep/a.go", "package lib"),
    ("lib/{importer}/import.go", import_x),
    ("lib/vendor/example.com/lib/{@path.replace("sub/../", "")}/a.go", "package x"),
    ("stale/example.com/lib/{@path.replace("sub/../", "")}/a.go", "package x"),
  ]

  for name in @files.words() {
    files.push(
      (
        "lib/{name}",
        match name.cut_last('/').1 {
          some("go.mod") => "module example.com/lib/{name.trim_suffix("/go.mod")}"
          some("script.go") => behind("ignore", "")
          else => "package x"
        },
      )
    )
  }

  files
}

test "imports come from the module, its vendor folder and --imports" with scenarios {
  source = `package lib; import (_ "x.io/lib/sub"; _ "v.io/dep"; _ "io"; _ "m.io/mod/part")`
  files: Files = [
    ("lib/go.mod", "module x.io/lib"),
    ("lib/a.go", source),
    ("lib/sub/a.go", "package sub"),
    ("lib/vendor/v.io/dep/a.go", `package dep; import _ "io"`),
    ("std/go.mod", "module std"),
    ("std/io/a.go", `package io; import _ "y.io/inner"`),
    ("std/io/with_c.go", `package io; import "C"`),
    ("std/vendor/y.io/inner/a.go", "package inner"),
    ("mod/go.mod", "module m.io/mod"),
    ("mod/part/a.go", "package part"),
  ]

  expect summary(run("lib lib -I std --imports mod", files)) == (0, [])
  expect summary(run("lib lib -I std", files))
    == (
      3,
      [
        "lib/a.go:1:64: the old version: it fails to type-check",
        "lib/a.go:1:64: the new version: it fails to type-check",
      ],
    )
}

test "an import that leads out of the folders, or to C, is undecided" with scenarios {
  source = "package lib; import \"{each("../outside", "/here/outside", "", "C", "a.go")}\""
  expect summary(run("old new", [
    ("old/a.go", "package lib"),
    ("new/a.go", source),
    ("outside/a.go", "package outside"),
  ])) == (3, ["new/a.go:1:21: the new version: it fails to type-check"])
}

test "a library with no go.mod can't import Go's internal packages" with scenarios {
  expect summary(run("old new -I std", [
    ("old/a.go", "package lib"),
    ("new/a.go", `package lib; import _ "internal/abi"`),
    ("std/go.mod", "module std"),
    ("std/internal/abi/a.go", "package abi"),
  ])) == (3, ["new/a.go:1:23: the new version: it fails to type-check"])
}

test "an import of a folder that's now another module, or is gone, is undecided" with scenarios {
  library = go_mods + in_both([("lib.go", uses_x)]) + [("old/internal/x/x.go", package_x)]
  nested: Files = [
    ("new/internal/x/x.go", package_x),
    ("new/internal/x/go.mod", "module example.com/lib/internal/x"),
  ]

  stale: Files = [("stale/example.com/lib/internal/x/x.go", package_x)]
  (others, options) = each((nested, ""), (stale, "--imports stale"))
  expect run("old new {options}", library + others) == CommandResult {
    exit_code: 3,
    stdout: `
      Undecided (1)
        new/lib.go:3:8: the new version: it fails to type-check
            could not import example.com/lib/internal/x (the library has no such package)

      Judged for linux/amd64
      UNDECIDED: this release may break callers.

      `,
  }
}

test "no other copy stands in for a package at the library's own path" with scenarios {
  remnant = each(Remnant.all)
  (requirement, importer, options) = each(
    ("", "use", ""),
    ("", "vendor/dep", "--modules stale"),
    ("require example.com/lib/su v1.0.0\nrequire example.com/lib/sub/x/y v1.0.0", "use", ""),
    ("replace example.com/lib/sub => ./sub", "use", ""),
  )

  result = run("lib lib -I stale {options}", remnant.library(requirement, importer))
  error = "could not import example.com/lib/{remnant.path} (the library has no such package)"
  expect (result.exit_code, result.stdout.contains(error))
    == if remnant.is_there { (0, false) } else { (3, true) }
}

test "a copy may stand in at the library's own path if a required module could hold it"
    with scenarios {
  path = each("example.com", "example.com/lib/sub", `"example.com/lib/sub/x"`)
  requirement = each("require {path} v1.0.0", "require (\n\t{path} latest // indirect\n)")
  remnant = each(Remnant.nothing, :in_module)
  expect run("lib lib", remnant.library(requirement, "use")).exit_code == 0
}

test "no copy stands in for the library's top, but one may for a longer module path"
    with scenarios {
  (path, exit_code) = each(("example.com/lib", 3), ("example.com/library", 0))
  files: Files = [
    ("lib/go.mod", go_mod_with("")),
    ("lib/sub/a.go", "package sub; import _ \"{path}\""),
    ("stale/{path}/a.go", "package lib"),
  ]

  expect run("lib lib -I stale", files).exit_code == exit_code
}

test "only the standard library gets its vendored copy of a package that the library lacks"
    with scenarios {
  (imports, exit_code) = each((`_ "net"`, 0), (`_ "net"; _ "golang.org/x/net/dns"`, 3))
  files: Files = [
    ("lib/go.mod", "module golang.org/x/net"),
    ("lib/a.go", "package lib; import ({imports})"),
  ]

  result = run("lib lib -I std {each("", "--modules std")}", files + standard_library)
  expect result.exit_code == exit_code and not result.stdout.contains("std/")
}

test "each import that fails is given its own reason" with scenarios {
  imports = """
    import (
    \t_ "example.com/dep"
    \t_ "example.com/lib/cmd"
    \t_ "example.com/lib/gone"
    \t_ "example.com/lib/testdata/x"
    \t_ "other.org/y"
    )
    """

  common = in_both([
    ("cmd/main.go", declaring("main", [`func main() {}`])),
    ("testdata/x/x.go", declaring("x", ["const X = 1"])),
  ])

  files = requiring("", "require example.com/dep v1.0.0") + common + [
    ("old/lib.go", declaring("lib", [`func F() {}`])),
    ("new/lib.go", declaring("lib", [imports, `func F() {}`])),
    ("mods/README", "empty\n"),
  ]

  expect run("old new --modules mods", files) == CommandResult {
    exit_code: 3,
    stdout: `
      Undecided (4)
        new/go.mod:5:9: example.com/dep@v1.0.0: the module wasn't supplied
            Fetch it with go mod download, or add a folder that has it with --modules.
        new/lib.go:5:4: the new version: it fails to type-check
            could not import example.com/lib/cmd (it's a command)
        new/lib.go:6:4: the new version: it fails to type-check
            could not import example.com/lib/gone (the library has no such package)
        new/lib.go:8:4: the new version: it fails to type-check
            could not import other.org/y (it isn't in the supplied folders; add one with --imports)

      Judged for linux/amd64
      UNDECIDED: this release may break callers.

      `,
  }
}

test "the library's own unbuilt package isn't taken for a copy that the standard library vendors"
    with scenarios {
  files: Files = [
    ("lib/go.mod", "module vendor"),
    ("lib/a.go", `package lib; import (_ "vendor/errors"; _ "io")`),
    ("lib/errors/a_windows.go", "package errors"),
    ("std/go.mod", "module std"),
    ("std/errors/a.go", "package errors"),
    ("std/io/a.go", `package io; import _ "errors"`),
  ]

  expect summary(run("lib lib -I std", files))
    == (
      3,
      [
        "lib/a.go:1:24: the old version: it fails to type-check",
        "lib/a.go:1:24: the new version: it fails to type-check",
      ],
    )
}
