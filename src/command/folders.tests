// Which files and folders make up a library, and what the go command would refuse in them.
import server/scenarios { CommandResult }
import ./runs { edited, outcome, run, summary }

test "what the go command leaves out of a module is left out" with scenarios {
  broken = "package"
  expect summary(run("old new", [
    ("old/a.go", "package lib"),
    ("old/nested/go.mod", "module nested"),
    ("old/nested/a.go", broken),
    ("new/a.go", "package lib"),
    ("new/a_test.go", broken),
    ("new/_a.go", broken),
    ("new/.git/a.go", broken),
    ("new/testdata/a.go", broken),
    ("new/vendor/unused/a.go", broken),
    ("new/generate.go", "//go:build ignore\n\npackage main"),
    ("new/generate_plan9.go", "//go:build ignore\n\npackage main"),
  ])) == (0, [])
}

test "a file of package documentation is skipped, even if it changes" with scenarios {
  notes = "// Notes for readers.\npackage documentation\n"
  expect summary(run("old new", [
    ("old/lib.go", "package lib\nfunc A() \{}"),
    ("old/doc.go", notes),
    ("new/lib.go", "package lib\nfunc A() \{}\nfunc B() \{}"),
    ("new/doc.go", each(notes, "package documentation\n\nMore notes.")),
  ])) == (0, ["new/lib.go:3:6: lib.B: it was added"])
}

test "a package may be called vendor" with scenarios {
  expect summary(run("old new", [
    ("old/a.go", "package lib"),
    ("old/api/vendor/a.go", "package vendor; var V int"),
    ("new/a.go", "package lib"),
    ("new/api/vendor/a.go", "package vendor"),
  ])) == (1, ["old/api/vendor/a.go:1:21: vendor.V: it was removed"])
}

test "a package of the library's own may be called unsafe" with scenarios {
  expect summary(run("lib lib", [("lib/unsafe/a.go", "package unsafe; type Pointer int")]))
    == (0, [])
}

test "a package that go build would refuse is undecided" with scenarios {
  other = each("package other", "//go:build (\n\npackage lib", "package lib; func F[T any]() \{}")
  expect summary(run("old new", [
    ("old/go.mod", "module lib\ngo 1.17"),
    ("old/a.go", "package lib"),
    ("new/go.mod", "module lib\ngo 1.17"),
    ("new/a.go", "package lib"),
    ("new/b.go", other),
  ])).0 == 3
}

test "a function needs a body, unless there's assembly" with scenarios {
  source = "package lib\nfunc A() \{}"
  expect run("old new", edited([("lib.go", source), ("lib_amd64.s", "")], ` {}`, "")).exit_code == 0
  expect run("old new", edited([("lib.go", source)], ` {}`, "")) == CommandResult {
    exit_code: 3,
    stdout: `
      Undecided (1)
        new/lib.go:2:6: the new version: it fails to type-check
            missing function body

      Judged for linux/amd64
      UNDECIDED: this release may break callers.

      `,
  }
}

test "one architecture may lose its assembly, though no Go file changes" with scenarios {
  expect summary(run("old new", [
    ("old/a.go", "package lib; func A()"),
    ("old/a_amd64.s", ""),
    ("old/a_s390x.s", ""),
    ("new/a.go", "package lib; func A()"),
    ("new/a_amd64.s", ""),
  ])) == (3, ["new/a.go:1:19: the new version: it fails to type-check"])
}

test "a body that's replaced with assembly is undecided, unless every target has some"
    with scenarios {
  (assembly, exit_code, targets) =
    each(("new/a_amd64.s", 3, "linux/amd64 darwin/arm64"), ("new/a.s", 0, "linux/amd64"))

  result = run("old new", [
    ("old/a.go", `package lib; func A() {}`),
    ("new/a.go", "package lib; func A()"),
    (assembly, ""),
  ])

  expect outcome(result) == (exit_code, targets)
  expect result.stdout.contains("missing function body\n      Only for darwin/arm64.")
    == (exit_code == 3)
}
