// Pieces of libraries that the tests of several subjects use.
import ./runs { Files, go_mods, in_both }

pub const hidden_type = `package lib; type k struct{}; func (k) M() {}`

// Going from `lax` to `strict` is breaking. For I, so is the reverse.
pub table Item | text: Str | lax: Str                      | strict: Str {
  function     | "F"       | `func F(a int) {}`            | `func F(renamed int) {}`
  method       | "T"       | `type T int; func (T) M() {}` | `type T int; func (*T) M() {}`
  interface    | "I"       | `type I interface{}`          | `type I interface{ M() }`
}

// The library's interface `base` gains a method, and all the `common` files stay as they are.
pub fn base_gains_method(common: Files) -> Files {
  go_mods + in_both(common) + [
    ("old/lib.go", "package lib\n\ntype base interface\{ A() }\n"),
    ("new/lib.go", "package lib\n\ntype base interface\{ A(); B() }\n"),
  ]
}

pub fn hook_file(tag: Str, import_line: Str = "") -> (Text, Text) {
  ("hook.go", "//go:build {tag}\n\npackage lib\n\n{import_line}type Hook interface\{ base }\n")
}

// The report's first section, if hook.go is behind the tag and declares Hook on that line.
pub fn broken_hook(tag: Str, line: Int) -> Text {
  """
    Breaking changes (1)
      new/hook.go:{line}:6: lib.Hook.B: the method was added to an interface that outsiders can implement
          It comes by embedding from new/lib.go:3:27.
          Only for linux/amd64,{tag}.
          Code that uses a type of its own as this interface stops compiling, until that type has the method.
          For example: func _(v interface\{ A() }) \{ var _ lib.Hook = v }


    """
}

pub const old_dep = "require example.com/dep v1.0.0"
pub const new_dep = "require example.com/dep v1.1.0"

pub fn using_dep(code: Str) -> Text { "package lib\nimport \"example.com/dep\"\n{code}\n" }

// Returns a file of example.com/dep in each of its two versions.
pub fn in_dep(name: Str, was: Str, now: Str) -> Files {
  [("mods/example.com/dep@v1.0.0/{name}", was), ("mods/example.com/dep@v1.1.0/{name}", now)]
}

pub const standard_library: Files = [
  ("std/go.mod", "module std"),
  (
    "std/net/net.go",
    `package net; import "golang.org/x/net/dns"; type Answer struct{ Header dns.Header }`,
  ),
  ("std/vendor/golang.org/x/net/dns/dns.go", `package dns; type Header struct{}`),
]
