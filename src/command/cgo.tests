// Libraries that use C, or that import packages which do.
import server/scenarios { CommandResult }
import ./runs { Files, behind, edited, in_both, outcome, requiring, run }
import ./samples { base_gains_method, broken_hook, hook_file }

// Ways for someone else's package to use C: the code of a file that imports it, and of one that
// only needs the cgo tag. Without cgo, another file declares Size.
table CgoUser | with_c: Str            | beside_c: Str {
  replaced    | "func Size()"          | ""
  helped      | "type count = C.int"   | "func Size(); var n count"
  extended    | "type conn [1]C.int"   | "func Size(); func (conn) M()"
  measured    | "const most = C.MOST"  | "func Size(); var b [most]byte"
  embedded    | "type handle C.handle" | `func Size(); type t struct{ handle }`
}

fn CgoUser.files(self, folder: Str) -> Files {
  var files: Files = [
    ("{folder}/a.go", "package lib; type T int"),
    ("{folder}/c.go", behind("cgo", "import \"C\"; {@with_c}")),
    ("{folder}/none.go", behind("!cgo", "func Size()")),
  ]

  if not @beside_c.is_empty() { files.push(("{folder}/beside.go", behind("cgo", @beside_c))) }
  files
}

test "a break in a file that imports C is found, and the import is undecided" with scenarios {
  files = base_gains_method([hook_file("cgo", "import \"C\"\n\n")])
  expect run("old new", files) == CommandResult {
    exit_code: 1,
    stdout: broken_hook("cgo", 7) + `
      Undecided (2)
        old/hook.go:5:8: the old version: it fails to type-check
            could not import C (code that uses cgo can't be checked)
            Only for linux/amd64,cgo.
        new/hook.go:5:8: the new version: it fails to type-check
            could not import C (code that uses cgo can't be checked)
            Only for linux/amd64,cgo.

      Judged for linux/amd64 linux/amd64,cgo
      BREAKING: this release will break callers.

      `,
  }

  expect outcome(run("old new --target linux/amd64", files)) == (0, "linux/amd64")
}

test "a break behind the cgo tag is found though the library imports net" with scenarios {
  dial = `package lib; import "net"; func Dial() int { return net.Lookup() }`
  std: Files = [
    ("std/go.mod", "module std"),
    ("std/net/net.go", `package net; func Lookup() int { return lookup() }`),
    ("std/net/cgo_stub.go", "//go:build !cgo\n\npackage net; func lookup() int \{ return 0 }"),
    (
      "std/net/cgo_unix.go",
      "//go:build cgo\n\npackage net; "
        + `type answer struct{ code _C_int }; func lookup() int { return int(answer{}.code) }`,
    ),
    ("std/net/cgo_unix_cgo.go", "//go:build cgo\n\npackage net; import \"C\"; type _C_int = C.int"),
  ]

  files = base_gains_method([hook_file("cgo"), ("dial.go", dial)])
  expect run("old new --imports std", files + std) == CommandResult {
    exit_code: 1,
    stdout: broken_hook("cgo", 5) + `
      Judged for linux/amd64 linux/amd64,cgo
      BREAKING: this release will break callers.

      `,
  }
}

test "however an import uses C, the library's cgo build is judged, with no errors" with scenarios {
  (folder, options) = each(("std/dep", "-I std"), ("std/dep@v1.0.0", "--modules std"))
  user = each(CgoUser.all)
  (change, exit_code) = each(("M(renamed int)", 0), ("M(arg int); N()", 1))
  library = requiring("require dep v1.0.0", "require dep v1.0.0") + in_both([
    ("use.go", `package lib; import dep "dep"; var Size = dep.Size`),
    ("hook.go", behind("cgo", "type Hook base")),
  ])

  changed: Files = [
    ("old/lib.go", `package lib; type base interface{ M(arg int) }`),
    ("new/lib.go", "package lib; type base interface\{ {change} }"),
  ]

  result = run("old new {options}", library + changed + user.files(folder))
  expect outcome(result) == (exit_code, "linux/amd64 linux/amd64,cgo")
  expect not result.stdout.contains("Undecided")
}

test "an import's change is still found in a file that needs cgo but no C" with scenarios {
  method = behind("cgo", "func (T) M()")
  files = each(CgoUser.all).files("vendor/dep")
    + [("vendor/dep/m.go", method), ("a.go", `package lib; import dep "dep"; var V dep.T`)]
  result = run("old new", edited(files, "(T)", "(*T)"))
  expect outcome(result) == (1, "linux/amd64 linux/amd64,cgo")
}

test "if the library needs what only an import's C files declare, that's undecided" with scenarios {
  (with_c, beside_c, use) = each(
    ("func Open()", "", "dep.Open"),
    ("func Open()", "var V int", "dep.Open"),
    ("func (T) Open()", "var V int", "dep.T.Open"),
  )

  var dep: Files = [("vendor/dep/c.go", behind("cgo", "import \"C\"; {with_c}"))]
  if each(true, false) or use != "dep.Open" {
    dep.push(("vendor/dep/a.go", "package lib; type T int"))
  }

  if not beside_c.is_empty() { dep.push(("vendor/dep/beside.go", behind("cgo", beside_c))) }
  hook = behind("cgo", "import dep \"dep\"; type Hook base; var _ = {use}")
  result = run("old new", base_gains_method(dep + [("hook.go", hook)]))
  expect outcome(result) == (1, "linux/amd64 linux/amd64,cgo")
  expect result.stdout.contains("Undecided (2)")
}
