// What --skip leaves out, and what it doesn't.
import server/scenarios { CommandResult }
import ./runs { Files, behind, declaring, go_mods, in_both, requiring, run, summary }
import ./samples { in_dep, new_dep, old_dep, using_dep }

// Returns the exit code and the first line of each finding, once it's seen that exp is listed.
fn summary_skipping_exp(options: Str, files: Files) -> (Int, List<Text>) {
  result = run("old new --skip exp {options}", files)
  expect result.stdout.contains("\nSkipped exp\nJudged for ")
  summary(result)
}

test "changes to a skipped package are left out" with scenarios {
  files = go_mods + [
    ("old/lib.go", declaring("lib", [`func Open() {}`])),
    (
      "old/exp/exp.go",
      declaring("exp", ["const Limit = 1", `func Run(n int) {}`, `func Stop() {}`]),
    ),
    ("new/lib.go", declaring("lib", [`func Open() {}`])),
    (
      "new/exp/exp.go",
      declaring("exp", ["const Limit = 2", `func Run(n string) {}`, `func Start() {}`]),
    ),
  ]

  expect run("old new", files).exit_code == 1
  expect run("old new --skip exp", files) == CommandResult {
    stdout: `
      Outside the skipped packages, nothing that's exported has changed.
      Skipped exp
      Judged for linux/amd64
      ALL CLEAR: this release won't break callers.

      `,
  }
}

test "a skipped folder covers what's in and below it, by whole elements" with scenarios {
  keep = `func Keep() {}`
  files = go_mods + [
    ("old/lib.go", declaring("lib", [`func Open() {}`])),
    ("old/exp/a.go", declaring("exp", [keep, `func A() {}`])),
    ("old/exp/fast/a.go", declaring("fast", [keep, `func B() {}`])),
    ("old/expr/a.go", declaring("expr", [keep, `func C() {}`])),
    ("old/x/exp/a.go", declaring("exp", [keep, `func D() {}`])),
    ("new/lib.go", declaring("lib", [`func Open() {}`])),
    ("new/exp/a.go", declaring("exp", [keep])),
    ("new/exp/fast/a.go", declaring("fast", [keep])),
    ("new/expr/a.go", declaring("expr", [keep])),
    ("new/x/exp/a.go", declaring("exp", [keep])),
  ]

  expect run("old new --skip exp", files) == CommandResult {
    exit_code: 1,
    stdout: `
      Breaking changes (2)
        old/expr/a.go:5:6: expr.C: it was removed
            Any code that names it stops compiling.
            For example: func _() { _ = expr.C }
        old/x/exp/a.go:5:6: exp.D: it was removed
            Any code that names it stops compiling.
            For example: func _() { _ = exp.D }

      Skipped exp
      Judged for linux/amd64
      BREAKING: this release will break callers.

      `,
  }
}

test "each skipped folder is listed once, and may be in just one version" with scenarios {
  files = go_mods + [
    ("old/lib.go", declaring("lib", [`func Open() {}`])),
    ("old/x/alpha/a.go", declaring("alpha", [`func Try() {}`])),
    ("new/lib.go", declaring("lib", [`func Open() {}`, `func Close() {}`])),
    ("new/exp/fast/f.go", declaring("fast", [`func Sum() {}`])),
  ]

  expect run("old new --skip ./x/alpha/ --skip exp/ --skip exp", files) == CommandResult {
    stdout: `
      Compatible changes (1)
        new/lib.go:5:6: lib.Close: it was added

      Skipped exp x/alpha
      Judged for linux/amd64
      ALL CLEAR: this release won't break callers.

      `,
  }
}

test "a move into a skipped package is a removal, and one out of it an addition" with scenarios {
  files = go_mods + [
    ("old/lib.go", declaring("lib", [`func Open() {}`, `func Tune() {}`])),
    ("old/exp/exp.go", declaring("exp", [`func Dial() {}`])),
    ("new/lib.go", declaring("lib", [`func Open() {}`, `func Dial() {}`])),
    ("new/exp/exp.go", declaring("exp", [`func Tune() {}`])),
  ]

  expect run("old new --skip exp", files) == CommandResult {
    exit_code: 1,
    stdout: `
      Breaking changes (1)
        old/lib.go:5:6: lib.Tune: it was removed
            Any code that names it stops compiling.
            For example: func _() { _ = lib.Tune }

      Compatible changes (1)
        new/lib.go:5:6: lib.Dial: it was added

      Skipped exp
      Judged for linux/amd64
      BREAKING: this release will break callers.

      `,
  }
}

test "a skipped package still adds targets, and is listed after the requirements" with scenarios {
  dep = "package dep\nfunc Init() \{}"
  files = requiring(old_dep, new_dep)
    + in_both([
      ("lib.go", using_dep(`func Open() { dep.Init() }`)),
      ("exp/exp.go", `package exp; func Run() {}`),
    ])
    + in_dep("dep.go", dep, dep)

  pipes: Files = [
    ("old/exp/pipe_windows.go", `package exp; func Pipe() {}`),
    ("new/exp/pipe_windows.go", `package exp; func Pipe(name string) {}`),
  ]

  expect run("old new --skip exp --modules mods", files + pipes) == CommandResult {
    stdout: `
      Outside the skipped packages, nothing that's exported has changed.
      Requires example.com/dep v1.1.0 (was v1.0.0)
      Skipped exp
      Judged for linux/amd64 windows/amd64
      ALL CLEAR: this release won't break callers.

      `,
  }
}

test "skipping the top, or a folder that covers no package, ends the run with 2" with scenarios {
  files = go_mods + in_both([
    ("lib.go", "package lib"),
    ("exp/exp.go", "package exp"),
    ("testdata/a.go", "package a"),
    ("tests/a_test.go", "package a"),
    ("nested/go.mod", "module nested"),
    ("nested/a.go", "package a"),
    ("vendor/dep/a.go", "package dep"),
    ("scripts/a.go", behind("ignore", "")),
    ("notes/a.go", "package documentation"),
  ])

  given = each(
    "./",
    ".",
    "./.",
    "epx",
    "./epx/",
    "ex",
    "Exp",
    "/exp",
    "exp/exp.go",
    "old/exp",
    "../old/exp",
    `exp\fast`,
    "testdata",
    "tests",
    "nested",
    "vendor",
    "dep",
    "scripts",
    "notes",
  )

  fault: Str = if given is "./" | "." | "./." {
    "is the library's top"
  } else {
    "covers no package in either version"
  }

  expect run("old new --skip exp --skip '{given}' --skip zz", files)
    == CommandResult { exit_code: 2, stderr: "willbreak: --skip '{given}' {fault}\n" }
}

test "a skipped package's type is judged if another package exposes it" with scenarios {
  files = go_mods
    + in_both([("lib.go", `package lib; import "example.com/lib/exp"; func Use(exp.Hook) {}`)])

  hooks: Files = [
    ("old/exp/a.go", `package exp; type Hook interface{}; type Other interface{}`),
    ("new/exp/a.go", `package exp; type Hook interface{ M() }; type Other interface{ M() }`),
  ]

  expect summary_skipping_exp("", files + hooks)
    == (
      1,
      [
        "new/exp/a.go:1:35: exp.Hook.M: the method was added to an interface that outsiders can implement",
      ],
    )
}

test "what can't be judged in a skipped package is still undecided" with scenarios {
  (source, options, ending) = each(
    ("package exp; var V missing", "", "it fails to type-check"),
    ("package exp; type T[P T[P]] = P", "", "it couldn't be type-checked"),
    (`package exp; import _ "example.com/dep"`, "--modules old", "the module wasn't supplied"),
    (behind("plan9", ""), "--target linux/amd64", "isn't built for any target that was judged"),
  )

  files = requiring(old_dep, old_dep) + in_both([("lib.go", "package lib")])
  (exit_code, headlines) = summary_skipping_exp(options, files + [("new/exp/a.go", source)])
  expect exit_code == 3 and headlines.size == 1 and headlines[0].ends_with(ending)
}

test "a skipped folder may cover any of the library's packages, or all of them" with scenarios {
  (path, source) = each(
    ("a.go", "package exp; var V int"),
    ("a.go", `package main; func main() {}`),
    ("internal/a.go", "package internal"),
    ("a_plan9.go", "package exp"),
  )

  files: Files = [("old/exp/{path}", source), ("old/exp/b/b.go", "package b"), ("new/README", "")]
  expect summary_skipping_exp("", files) == (0, [])

  library: Files = [("old/a.go", "package lib"), ("new/a.go", "package lib")]
  expect summary_skipping_exp("", library + [("old/exp/{path}", source)]) == (0, [])
}

test "another module's package isn't skipped for having the folder's name" with scenarios {
  expect summary_skipping_exp(
    "",
    go_mods
      + in_both([("lib.go", `package lib; import "exp"; var V exp.T`), ("exp/a.go", "package exp")])
      + [
        ("old/vendor/exp/a.go", "package exp; type T int"),
        ("new/vendor/exp/a.go", "package exp; type T = U; type U string"),
      ],
  ) == (1, ["new/vendor/exp/a.go:1:19: exp.T: its underlying type changed"])
}
