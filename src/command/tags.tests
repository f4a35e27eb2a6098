// Which build tags are tried, and on which targets.
import server/scenarios { CommandResult }
import ./formulas { Formula }
import ./runs { Files, behind, edited, go_mods, in_both, outcome, run }
import ./samples { base_gains_method, hidden_type }

test "a change to a common file can break a build tag's unchanged file" with scenarios {
  alias = behind("extra", "type K = k")
  files = edited([("lib.go", hidden_type), ("extra.go", alias)], "(k)", "(*k)")
  expect run("old new", files) == CommandResult {
    exit_code: 1,
    stdout: `
      Breaking changes (1)
        new/lib.go:1:41: lib.K.M: the method now needs a pointer receiver
            Only for linux/amd64,extra.
            Code that uses a plain value as an interface with this method, or calls it on a map's element or a function's result, stops compiling.
            For example: func _(v lib.K) { var _ interface{ M() } = v }

      Judged for linux/amd64 linux/amd64,extra
      BREAKING: this release will break callers.

      `,
  }
}

test "a file isn't a script if a tag other than ignore builds it" with scenarios {
  source = behind("ignore || extra", `type I interface{ M() }`)
  files = edited([("lib.go", "package lib"), ("extra.go", source)], "M()", "M(); N()")
  result = run("old new", files)
  expect outcome(result) == (1, "linux/amd64 linux/amd64,extra")
  expect result.stdout.contains("new/extra.go:3:37: lib.I.N: the method was added to an interface")
}

test "renaming a parameter behind a tag raises nothing, and nor does tools.go" with scenarios {
  fast = behind("!purego", `func sum(b []byte) int { return cap(b) }`)
  pure = behind("purego", `func sum(arg []byte) int { return len(arg) }`)
  tools = behind("tools", `import _ "example.com/gen/cmd/gen"`)
  files: Files = [
    ("lib.go", `package lib; func Sum(arg []byte) int { return sum(arg) }`),
    ("fast.go", fast),
    ("pure.go", pure),
    ("tools.go", tools),
  ]

  expect outcome(run("old new", edited(files, "arg", "data")))
    == (0, "linux/amd64 linux/amd64,purego")
}

test "a file may need several tags and another system" with scenarios {
  source = behind("windows && trace && debug", `func Dump() {}`)
  result = run("old new", edited([("lib.go", "package lib"), ("dump.go", source)], "Dump", "dump"))
  expect outcome(result) == (1, "linux/amd64 windows/amd64,debug,trace")
  expect result.stdout.contains(
    "lib.Dump: it was removed\n      Only for windows/amd64,debug,trace."
  )
}

test "a tag may switch a file off" with scenarios {
  files: Files = [("lib.go", "package lib"), ("b.go", `package lib; func B() {}`)]
  result = run("old new", edited(files, "package lib; ", behind("!tiny", "")))
  expect outcome(result) == (1, "linux/amd64 linux/amd64,tiny")
  expect result.stdout.contains("lib.B: it was removed\n      Only for linux/amd64,tiny.")
}

test "tags are tried on the first target where they switch a file" with scenarios {
  (constraint, added) = each(
    ("b || a", " linux/amd64,a"),
    ("(d && c) || (b && e) || (a && b && c)", " linux/amd64,b,e"),
    ("(linux && a && b && c) || (plan9 && y && z)", " plan9/amd64,y,z"),
    ("!linux && cgo", " darwin/arm64,cgo"),
    ("unix && go1.18 && gc && a && b", " linux/amd64,a,b"),
    ("ignore || zos || sparc64 || go1.999 || (windows && unix)", ""),
  )

  source = behind(constraint, "")
  files = edited([("a.go", "package lib; var was int"), ("b.go", source)], "was", "now")
  result = run("old new", files)
  expect outcome(result) == (0, "linux/amd64{added}")
}

test "targets with tags are listed last, alphabetically, unless some are named" with scenarios {
  (z, a, y) = (behind("z", "var was int"), behind("a", ""), behind("darwin && y", ""))
  files: Files = [
    ("lib.go", `package lib; func F(was int) {}`),
    ("lib_plan9.go", "package lib"),
    ("1.go", z),
    ("2.go", a),
    ("3.go", y),
  ]

  release = edited(files, "was", "now")
  expect outcome(run("old new", release))
    == (0, "linux/amd64 plan9/amd64 darwin/arm64,y linux/amd64,a linux/amd64,z")
  expect outcome(run("old new --target js/wasm,z,a --target linux/arm", release))
    == (0, "js/wasm,z,a linux/arm")
}

test "another file's broken target isn't the one that's used for a changed file" with scenarios {
  changed = behind("purego", `func F(was int) {}`)
  broken = behind("{each("aix", "a")} && purego", "var _ = missing")
  files = edited([("a.go", "package lib"), ("b.go", broken), ("c.go", changed)], "was", "now")
  result = run("old new", files)
  expect outcome(result) == (0, "linux/amd64 linux/amd64,purego")
}

test "a changed file that no target could build has to be checked by hand" with scenarios {
  shim = behind("!go1.21", `func Min(a, b int) int { return a }`)
  files = edited([("lib.go", "package lib"), ("shim.go", shim)], "int", "int64")
  expect run("old new", files) == CommandResult {
    exit_code: 3,
    stdout: `
      Undecided (1)
        new/shim.go: the file changed, but isn't built for any target that was judged
            No target builds it, so check it by hand.

      Judged for linux/amd64
      UNDECIDED: this release may break callers.

      `,
  }
}

test "whatever it takes to build a file, the rules hold just if some caller can" (formula: Formula)
    with scenarios {
  set_time_limit(120s)
  breaking: u8 = if formula.has_callers() { 1 } else { 0 }

  alias = behind(formula.line(), "type K = k")
  exposed: Files = [("a.go", hidden_type), ("b.go", alias)]
  expect run("old new", edited(exposed, "(k)", "(*k)")).exit_code == breaking

  method = behind(formula.line(), `func (T) M() {}`)
  vendored: Files = [
    ("a.go", `package lib; import dep "dep"; var V dep.T`),
    ("vendor/dep/a.go", "package lib; type T int"),
    ("vendor/dep/b.go", method),
  ]

  expect run("old new", edited(vendored, "(T)", "(*T)")).exit_code == breaking

  interface = behind(formula.line(), `type I interface{ M(arg int) }`)
  files: Files = [("a.go", "package lib"), ("b.go", interface)]
  if formula.has_callers() {
    expect run("old new", edited(files, "M(", "N(); M(")).exit_code == 1
    expect run("old new", edited(files, "arg", "renamed")).exit_code == 0
  }
}

test "an unbuilt file's advice is to name a target just if there's one that builds it" (
  formula: Formula,
) with scenarios {
  source = behind("({formula.line()}) && extra", "var was int")
  files: Files = [("a.go", "package lib"), ("b.go", source)]
  result = run("old new --target linux/amd64", edited(files, "was", "now"))
  expect result.exit_code == 3
  expect result.stdout.contains("Name a target that builds it") == formula.has_callers()
  expect result.stdout.contains("check it by hand") == not formula.has_callers()
}

test "a tag whose files have only imports adds no target if one of those fails" with scenarios {
  path = each("x.io/unsupplied", "example.com/lib/cmd", "dep/broken", "dep/lacking", "C")
  folder = each("", "tools/", "cmd/")
  clause = if folder == "cmd/" { "main" } else { "lib" }
  files = base_gains_method([
    ("{folder}tools.go", "//go:build tools\n\npackage {clause}; import _ \"{path}\""),
    ("other/a.go", "package other"),
    ("cmd/a.go", "package main"),
    ("vendor/dep/broken/a.go", "package broken; var V missing"),
    ("vendor/dep/lacking/a.go", `package lacking; import _ "io"`),
  ])

  expect outcome(run("old new", files)) == (0, "linux/amd64")
}

test "a file of only imports doesn't hide what else the new version puts behind its tag"
    with scenarios {
  files = go_mods + in_both([
    ("lib.go", "package lib"),
    ("cmd/tools.go", "//go:build extra\n\npackage main; import _ \"x.io/unsupplied\""),
  ])

  moved: Files = [
    ("old/v.go", "package lib; var V int"),
    ("new/v.go", behind("!extra", "var V int")),
  ]
  expect outcome(run("old new", files + moved)) == (1, "linux/amd64 linux/amd64,extra")
}
