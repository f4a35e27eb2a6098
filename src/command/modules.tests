// What --modules does, and what becomes of a module that's missing.
import server/scenarios { CommandResult }
import ./formulas { Formula }
import ./runs {
  Files, behind, edited, go_mod_with, go_mods, in_both, outcome, requiring, run, summary,
}
import ./samples { Item, hidden_type, in_dep, new_dep, old_dep, standard_library, using_dep }

fn dep_gains_method() -> Files {
  requiring(old_dep, new_dep)
    + in_both([("lib.go", using_dep(`type Store interface{ dep.Getter }`))])
    + in_dep(
      "dep.go",
      "package dep\ntype Getter interface\{ Get() }\n",
      "package dep\ntype Getter interface\{ Get(); Close() }\n",
    )
}

const x_net = "require golang.org/x/net v0.1.0"

// The library imports dep, and that imports dep/sub, where a file for plan9 changes.
fn outcome_through(outer: Str, inner: Str, also: Str = "") -> (Int, Text) {
  import_sub = behind(inner, `import _ "example.com/dep/sub"; ` + also)
  library = requiring(old_dep, new_dep)
    + in_both([("a.go", "package lib"), ("b.go", behind(outer, `import _ "example.com/dep"`))])

  dep = in_dep("a.go", "package lib", "package lib")
    + in_dep("b.go", import_sub, import_sub)
    + in_dep("sub/a.go", "package sub", "package sub")
    + in_dep("sub/a_plan9.go", "package sub", "package sub; var V int")

  outcome(run("old new --modules mods", library + dep))
}

test "a new requirement alone can add a method to an interface" with scenarios {
  expect run("old new --modules mods", dep_gains_method()) == CommandResult {
    exit_code: 1,
    stdout: `
      Breaking changes (1)
        new/lib.go:3:6: lib.Store.Close: the method was added to an interface that outsiders can implement
            It comes by embedding from mods/example.com/dep@v1.1.0/dep.go:2:31.
            Code that uses a type of its own as this interface stops compiling, until that type has the method.
            For example: func _(v interface{ Get() }) { var _ lib.Store = v }

      Requires example.com/dep v1.1.0 (was v1.0.0)
      Judged for linux/amd64
      BREAKING: this release will break callers.

      `,
  }
}

test "a module's own imports go by the library's go.mod, and the first cache wins" with scenarios {
  block = "require (\n\texample.com/dep v1.0.0\n\texample.com/netCo/wire VERSION // indirect\n)"
  by_value = "package wire\ntype Conn struct\{}\nfunc (Conn) Ping() \{}\n"
  by_pointer = by_value.replace("(Conn)", "(*Conn)")
  library = requiring(block.replace("VERSION", "v0.3.0"), block.replace("VERSION", "v0.4.0-RC1"))
    + in_both([("lib.go", using_dep("var Default = dep.Dial()"))])

  others: Files = [
    (
      "mods/example.com/dep@v1.0.0/go.mod",
      "module example.com/dep\nrequire example.com/netCo/wire v0.3.0",
    ),
    (
      "mods/example.com/dep@v1.0.0/dep.go",
      `package dep; import "example.com/netCo/wire"; func Dial() wire.Conn { return wire.Conn{} }`,
    ),
    ("mods/example.com/net!co/wire@v0.3.0/wire.go", by_value),
    ("more/example.com/net!co/wire@v0.3.0/wire.go", by_pointer),
    ("more/example.com/net!co/wire@v0.4.0-!r!c1/wire.go", by_pointer),
    ("stale/example.com/netCo/wire/wire.go", by_value),
  ]

  expect run("old new --modules mods --modules more --imports stale", library + others)
    == CommandResult {
      exit_code: 1,
      stdout: `
        Breaking changes (1)
          more/example.com/net!co/wire@v0.4.0-!r!c1/wire.go:3:14: wire.Conn.Ping: the method now needs a pointer receiver
              Code that uses a plain value as an interface with this method, or calls it on a map's element or a function's result, stops compiling.
              For example: func _(v wire.Conn) { var _ interface{ Ping() } = v }

        Requires example.com/netCo/wire v0.4.0-RC1 (was v0.3.0)
        Judged for linux/amd64
        BREAKING: this release will break callers.

        `,
    }
}

test "go.mod's replace is ignored, and so is what the library doesn't import or expose"
    with scenarios {
  library = requiring(
    "{old_dep}\nrequire example.com/assert v1.0.0",
    "{new_dep}\nrequire example.com/assert v1.2.0\n\nreplace example.com/dep => ../fork",
  ) + in_both([("lib.go", using_dep(`func Size() int { return dep.Size() }`))])

  dep = in_dep(
    "dep.go",
    `package dep; func Size() int { return 1 }; func Gone() {}`,
    `package dep; func Size() int { return 2 }`,
  )

  others: Files = [
    ("fork/go.mod", "module example.com/dep"),
    ("fork/dep.go", "package dep"),
    ("mods/example.com/dep@v1.1.0/extra/extra_windows.go", "package extra; var X = missing"),
  ]

  expect run("old new --modules mods", library + dep + others) == CommandResult {
    stdout: `
      Nothing that's exported has changed.
      Requires example.com/dep v1.1.0 (was v1.0.0)
      Judged for linux/amd64
      ALL CLEAR: this release won't break callers.

      `,
  }
}

test "a move to /v2 of a module is told by import path" with scenarios {
  source = using_dep(`func Open() dep.Conn { return dep.Conn{} }`)
  files: Files = [
    ("old/lib.go", source),
    ("new/lib.go", source.replace("/dep", "/dep/v2")),
    ("mods/example.com/dep@v1.0.0/dep.go", `package dep; type Conn struct{}`),
    ("mods/example.com/dep/v2@v2.0.0/dep.go", `package dep; type Conn struct{}`),
  ]

  required = requiring(old_dep, "{old_dep}\nrequire example.com/dep/v2 v2.0.0")
  expect run("old new --modules mods", required + files) == CommandResult {
    exit_code: 1,
    stdout: `
      Breaking changes (1)
        new/lib.go:3:6: lib.Open: its results changed
            was: func() example.com/dep.Conn
            now: func() example.com/dep/v2.Conn
            Code that uses the old results, or uses it as a function of the old type, stops compiling.
            For example: func _() { var _ func() dep.Conn = lib.Open }

      Judged for linux/amd64
      BREAKING: this release will break callers.

      `,
  }
}

test "the library's own packages come before a module, and other imports are found as ever"
    with scenarios {
  required = "require example.com v1.0.0\nrequire example.com/lib/nested v1.0.0"
  source = `
    package lib
    import ("example.com/lib/own"; "example.com/lib/nested"; "v.io"; "i.io")
    var _ = own.Right + nested.Right + v.Right + i.Right
    `

  library = requiring(required, required) + in_both([
    ("lib.go", source),
    ("own/a.go", "package own; const Right = 1"),
    ("nested/go.mod", "module example.com/lib/nested"),
    ("nested/a.go", "package nested"),
    ("vendor/v.io/a.go", "package v; const Right = 1"),
  ])

  others: Files = [
    ("mods/example.com@v1.0.0/lib/own/a.go", "package own"),
    ("mods/example.com@v1.0.0/lib/nested/a.go", "package nested"),
    ("mods/example.com/lib/nested@v1.0.0/a.go", "package nested; const Right = 1"),
    ("more/i.io/a.go", "package i; const Right = 1"),
  ]

  expect run("old new --modules mods -I more", library + others).exit_code == 0
}

test "no other copy stands in for a package that its module lacks" with scenarios {
  import_path =
    "example.com/dep/{each("sub", "../dep@v1.1.0/sub", "../../../more/example.com/dep/sub", "")}"
  library = requiring(old_dep, old_dep) + in_both([
    ("lib.go", "package lib; import _ \"{import_path}\""),
    ("vendor/example.com/dep/sub/a.go", "package sub"),
  ])

  others: Files = [
    ("mods/example.com/dep@v1.0.0/a.go", "package dep"),
    ("mods/example.com/dep@v1.1.0/sub/a.go", "package sub"),
    ("more/example.com/dep@v1.0.0/sub/a.go", "package sub"),
    ("more/example.com/dep/sub/a.go", "package sub"),
  ]

  result = run("old new --modules mods --modules more -I more", library + others)
  expect result.exit_code == 3 and result.stdout.contains("could not import {import_path} (")
}

test "a bad requirement ends the run with 2, but only with --modules" with scenarios {
  (line, message) = each(
    (new_dep, "this module is already required at another version"),
    ("require ../outside v1.0.0", "a requirement has to be a module's path and a version"),
  )

  files = requiring(old_dep, "{old_dep}\n{line}")
    + in_both([("lib.go", "package lib")])
    + in_dep("dep.go", "package dep", "package dep")
  expect run("old new --modules mods", files)
    == CommandResult { exit_code: 2, stderr: "willbreak: new/go.mod:6: {message}\n" }
  expect run("old new", files).exit_code == 0
  expect run("old old --modules nowhere", files)
    == CommandResult { exit_code: 2, stderr: "willbreak: \"nowhere\": no such file or folder\n" }
}

test "the standard library keeps its vendored copy of a module that the library requires"
    with scenarios {
  source = `
    package lib
    import "net"
    import "golang.org/x/net/dns"
    var Last dns.Question
    func Look() net.Answer { return net.Answer{} }
    `

  files: Files = [
    ("old/lib.go", source),
    ("new/lib.go", "{source}\nfunc Flush() \{}"),
    ("mods/golang.org/x/net@v0.1.0/dns/dns.go", `package dns; type Question struct{}`),
  ]

  required = requiring(x_net, x_net)
  expect run("old new --modules mods --imports std", required + files + standard_library)
    == CommandResult {
      stdout: `
        Compatible changes (1)
          new/lib.go:6:6: lib.Flush: it was added

        Judged for linux/amd64
        ALL CLEAR: this release won't break callers.

        `,
    }
}

test "the standard library's vendored copies come before any others, and need no module"
    with scenarios {
  library: Files = [
    ("lib.go", `package lib; import "net"; var V net.Answer`),
    ("vendor/golang.org/x/net/dns/dns.go", "package dns"),
  ]

  others: Files = [("more/vendor/golang.org/x/net/dns/dns.go", "package dns")]
  files = requiring(each("", x_net), x_net) + in_both(library) + others + standard_library
  expect run("old new --modules more -I more -I std", files).exit_code == 0
}

test "an import that no module claims may still be the standard library's copy" with scenarios {
  source =
    `package lib; import ("net"; "golang.org/x/net/dns"); var V dns.Header = net.Answer{}.Header`
  files = go_mods + in_both([("lib.go", source)]) + standard_library
  expect run("old new --modules old -I std", files).exit_code == 0
}

test "a missing module is one finding, no copy stands in, and the rest is ruled on" with scenarios {
  dep = `package dep; func Size() int { return 1 }`
  library = requiring(old_dep, new_dep) + in_both([
    ("lib.go", using_dep(`func Size() int { return dep.Size() }`)),
    ("vendor/example.com/dep/dep.go", dep),
  ])

  others: Files = [
    ("new/twice.go", using_dep(`func Twice() int { return 2 * dep.Size() }`)),
    ("mods/example.com/dep@v1.0.0/dep.go", dep),
    ("mods/example.com/dep/dep.go", dep),
  ]

  expect run("old new --modules mods{each("", " -I mods")}", library + others) == CommandResult {
    exit_code: 3,
    stdout: `
      Undecided (1)
        new/go.mod:5:9: example.com/dep@v1.1.0: the module wasn't supplied
            Fetch it with go mod download, or add a folder that has it with --modules.

      Compatible changes (1)
        new/twice.go:3:6: lib.Twice: it was added

      Requires example.com/dep v1.1.0 (was v1.0.0)
      Judged for linux/amd64
      UNDECIDED: this release may break callers.

      `,
  }
}

test "a missing module's finding replaces the errors of any kind of import, and no others"
    with scenarios {
  code = each(
    `import "a.io/v2"; var v a.T`,
    `import ("a.io/v2"; "a.io/v2/sub/v2"); var v = a.F(sub.V)`,
    `import "a.io/v2/go-yaml"; func f() { yaml.Marshal() }`,
    `import named "a.io/v2"; var v named.T`,
    `import . "a.io/v2"; var v T`,
    `import _ "a.io/v2"`,
  )

  required = "require a.io/v2 v2.0.0"
  files = requiring(required, required) + in_both([("lib.go", "package lib; {code}\nvar _ = typo")])
  expect summary(run("old new --modules old", files))
    == (
      3,
      [
        "old/go.mod:5:9: a.io/v2@v2.0.0: the module wasn't supplied",
        "new/go.mod:5:9: a.io/v2@v2.0.0: the module wasn't supplied",
        "old/lib.go:2:9: the old version: it fails to type-check",
        "new/lib.go:2:9: the new version: it fails to type-check",
      ],
    )
}

test "a missing module is listed first, even if only a later target needs it, indirectly"
    with scenarios {
  required = "{old_dep}\nrequire example.com/wire v1.0.0"
  files: Files = [
    ("old/a.go", "package lib; var _ = typo"),
    ("new/go.mod", go_mod_with(required)),
    ("new/a.go", "package lib"),
    ("new/a_windows.go", `package lib; import _ "example.com/dep"`),
    ("mods/example.com/dep@v1.0.0/a.go", `package dep; import _ "example.com/wire"`),
  ]

  others: List<Text> = [
    "new/go.mod:1:1: example.com/lib: the other version has no go.mod, and may have another path",
    "old/a.go:1:22: the old version: it fails to type-check",
  ]

  result = run("old new --modules mods", files)
  expect summary(result)
    == (3, ["new/go.mod:6:9: example.com/wire@v1.0.0: the module wasn't supplied"] + others)
  expect result.stdout.contains("--modules.\n      Only for windows/amd64.")

  unbuilt = "new/a_windows.go: the file changed, but isn't built for any target that was judged"
  expect summary(run("old new --modules mods --target linux/amd64", files))
    == (3, others + [unbuilt])
}

test "a target isn't passed over because the old version's module is missing" with scenarios {
  (constraint, target) = each(("plan9", "plan9/amd64"), ("extra", "linux/amd64,extra"))
  source = behind(constraint, `import "example.com/dep"; type K = k; var v dep.T`)
  go_mod = go_mod_with(old_dep)
  files: Files = [("go.mod", go_mod), ("a.go", hidden_type), ("b.go", source)]
  result = run("old new --modules old", edited(files, "(k)", "(*k)"))
  expect outcome(result) == (1, "linux/amd64 {target}")
  expect result.stdout.contains("old/go.mod:5:9: example.com/dep@v1.0.0: the module wasn't")
}

test "a module that only tools.go imports may be missing, unless its tag has other uses"
    with scenarios {
  tools = behind("tools", `import _ "example.com/dep/cmd/gen"`)
  go_mod = go_mod_with(old_dep)
  files: Files = [
    ("go.mod", go_mod),
    ("a.go", `package lib; func F(was int) {}`),
    ("tools.go", tools),
  ]
  expect outcome(run("old new --modules old", edited(files, "was", "now"))) == (0, "linux/amd64")

  other = behind("tools", "var V int")
  expect outcome(run("old new --modules old", edited(files + [("other.go", other)], "was", "now")))
    == (3, "linux/amd64 linux/amd64,tools")
}

test "a new requirement is listed if both versions import it on a judged target" with scenarios {
  var go_mod = "module example.com/lib", others: Files = []
  for name in ["z", "a/b", "a-b", "indirect", "windows", "dropped", "unused"] {
    go_mod.add("\nrequire {name} v1.0.0")
    code = if name == "z" { `import _ "indirect"` } else { "" }
    for version in ["v1.0.0", "v1.1.0"] {
      others.push(("mods/{name}@{version}/a.go", "package dep; {code}"))
    }
  }

  imports = `package lib; import (_ "z"; _ "a/b"; _ "a-b")`
  files: Files = [
    ("old/go.mod", go_mod),
    ("old/a.go", imports + `; import _ "dropped"`),
    ("old/a_windows.go", `package lib; import _ "windows"`),
    ("new/go.mod", go_mod.replace("v1.0.0", "v1.1.0")),
    ("new/a.go", imports),
    ("new/a_windows.go", `package lib; import _ "windows"`),
  ]

  (options, on_windows) = each(("", true), (" --target linux/amd64", false))
  var listed: List<Text> = ["a-b", "a/b", "indirect", "windows", "z"]
  listed.retain(name => on_windows or name != "windows")

  result = run("old new --modules mods{options}", files + others)
  expect result.exit_code == 0
  expect result.stdout.lines().filter(line => line.starts_with("Requires")).map(line => Text(line))
    == listed.map(name => "Requires {name} v1.1.0 (was v1.0.0)")
}

test "a module's file can change for just one system" with scenarios {
  handle = "package dep\nfunc (Conn) Handle() \{}\n"
  files = requiring(old_dep, new_dep)
    + in_both([("lib.go", using_dep(`func Open() dep.Conn { return dep.Conn{} }`))])
    + in_dep("dep.go", `package dep; type Conn struct{}`, `package dep; type Conn struct{}`)
    + in_dep("dep_windows.go", handle, handle.replace("(Conn)", "(*Conn)"))

  expect run("old new --modules mods", files) == CommandResult {
    exit_code: 1,
    stdout: `
      Breaking changes (1)
        mods/example.com/dep@v1.1.0/dep_windows.go:2:14: dep.Conn.Handle: the method now needs a pointer receiver
            Only for windows/amd64.
            Code that uses a plain value as an interface with this method, or calls it on a map's element or a function's result, stops compiling.
            For example: func _(v dep.Conn) { var _ interface{ Handle() } = v }

      Requires example.com/dep v1.1.0 (was v1.0.0)
      Judged for linux/amd64 windows/amd64
      BREAKING: this release will break callers.

      `,
  }
}

test "a module's package adds targets if it's imported on some target" with scenarios {
  (outer, inner) = each(("gc", "gc"), ("freebsd", "!linux"), ("a && b", "js && c"))
  expect outcome_through(outer, inner) == (0, "linux/amd64 plan9/amd64")
}

test "a module's package adds no targets if none imports it" with scenarios {
  expect outcome_through("gc", "ignore") == (0, "linux/amd64")
  expect outcome_through("ignore", "gc") == (0, "linux/amd64")
  expect outcome_through("freebsd", "!freebsd") == (0, "linux/amd64")
  expect outcome_through("gc", "gc", also: `import "C"`) == (0, "linux/amd64")
}

test "with --modules, a vendored copy of a required module adds no targets" with scenarios {
  library = requiring(old_dep, old_dep) + in_both([("a.go", "package lib")])
  copied: Files = [("new/vendor/example.com/dep/a_plan9.go", "package dep")]
  expect outcome(run("old new --modules old", library + copied)) == (0, "linux/amd64")
  expect outcome(run("old new", library + copied)) == (0, "linux/amd64 plan9/amd64")
}

test "a package is followed into another module" with scenarios {
  source = `package lib; import "example.com/dep/sub"; var V sub.T`
  library = requiring(old_dep, "{old_dep}\nrequire example.com/dep/sub v1.0.0")
    + in_both([("a.go", source)])
  others: Files = [
    ("mods/example.com/dep@v1.0.0/sub/a.go", "package sub; type T int"),
    ("mods/example.com/dep@v1.0.0/sub/a_plan9.go", `package sub; func (T) M() {}`),
    ("mods/example.com/dep/sub@v1.0.0/a.go", "package sub; type T int"),
    ("mods/example.com/dep/sub@v1.0.0/a_plan9.go", `package sub; func (*T) M() {}`),
  ]

  expect outcome(run("old new --modules mods", library + others)) == (1, "linux/amd64 plan9/amd64")
}

test "a changed requirement that's missing gets no all-clear, whichever target imports it"
    with scenarios {
  (constraint, target) = each(("plan9", "plan9/amd64"), ("extra", "linux/amd64,extra"))
  library = requiring(old_dep, new_dep) + in_both([
    ("a.go", "package lib"),
    ("b.go", behind(constraint, `import "example.com/dep"; type I = dep.I`)),
  ])

  present = "mods/example.com/dep@{each("v1.0.0", "v1.1.0", "v1.2.0")}/a.go"
  result = run("old new --modules mods", library + [(present, "package dep; type I any")])
  expect outcome(result) == (3, "linux/amd64 {target}")
  expect summary(result).1[0].ends_with("the module wasn't supplied")
}

test "a module is judged just as a vendored copy of it is" (formula: Formula, item: Item)
    with scenarios {
  set_time_limit(120s)
  library = `package lib; import dep "example.com/dep"; var V dep.Root`
  root = "package lib; type Root int"

  // The item is only exposed where the formula holds.
  exposure = if item == :function { "" } else { "; func (Root) Get() (_ {item.text}) \{ return }" }
  (was, now) =
    (behind(formula.line(), item.lax + exposure), behind(formula.line(), item.strict + exposure))
  dep = in_dep("a.go", root, root) + in_dep("b.go", was, now)
  vendored = dep.map(((path, source)) => {
    place = path.replace("mods/example.com/dep@v1.0.0", "old/vendor/example.com/dep")
    (place.replace("mods/example.com/dep@v1.1.0", "new/vendor/example.com/dep"), source)
  })

  files = requiring(old_dep, new_dep) + in_both([("a.go", library)])
  result = run("old new --modules mods", files + dep)
  expect result.exit_code == if item != :function and formula.has_callers() { 1 } else { 0 }
  expect result.stdout.replace("Requires example.com/dep v1.1.0 (was v1.0.0)\n", "")
    == run("old new", files + vendored).stdout
      .replace("new/vendor/example.com/dep", "mods/example.com/dep@v1.1.0")
}
