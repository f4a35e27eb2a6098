# Reviews

## 2027-01-07, at 8de8f0e
I tried some 200 pairs of versions on the built program, with Go 1.26. For 80, `go build` of a
caller was the referee. They covered embedding, sealed interfaces, generics, constants, odd source
text, `--skip`, `vendor`, `--modules`, tags, and 11 less common targets with net/http. I also tried
links, files cut short, one version inside the other, a full disk, six golang.org/x modules and
large generated libraries. I found no panic and no wrong location, and `--skip` did as its ticket
says. The slowest run took 42 s, for 40 generic sealed interfaces with 1,000 implementers.

Below, each version has a go.mod with `module ex.com/lib` and `go 1.24`, and files are in
`package lib`. The command is `willbreak old new`, with `--imports "$(go env GOROOT)/src"` if the
standard library is imported. Bugs 1 and 2 use this release, and this caller:

    old/a.go   type base interface{ A() }
    new/a.go   type base interface{ A(); B() }
    caller     type m struct{}; func (m) A() {}; var _ lib.Hook = m{}

### Bugs
**1. A break in a library's cgo build gets an all-clear.** Both versions have this hook.go:

    //go:build cgo

    package lib
    import "C"
    type Hook interface{ base }

- Right: BREAKING, by rule 2 in NOTES.md, and never an all-clear, by rule 1. cgo is on by default,
  so a plain `go build` of the caller passes with old, and fails with new ("missing method B").
- Seen: "Nothing that's exported has changed", "Judged for linux/amd64", ALL CLEAR, exit 0. With
  `--target linux/amd64,cgo` it finds the break.
- It's also ALL CLEAR if a method that hook.go exposes moves to a pointer receiver (rule 3), or if
  a.go drops a helper that hook.go calls, so that the new version doesn't build at all.
- It needs no C. Take `import "C"` out of hook.go, and the answer is rightly BREAKING. Then add
  `import _ "net"` to both a.go files, and it's ALL CLEAR again, though Go builds old without error.

**2. An error in an unrelated package, or an import that wasn't supplied, hides a break.** Both
versions have a hook.go with `//go:build extra` and `type Hook interface{ base }`. That's rightly
BREAKING. Now give both a command, cmd/t, with a file that has `//go:build extra` and
`import _ "other.org/dep"`, which isn't supplied.

- Right: still BREAKING, by rule 2, or at the least undecided, by rule 1. The caller doesn't use the
  command, and `go build -tags extra` passes with old and fails with new. README.md does say that
  targets are added "where the old version type-checks", but here the package that callers import
  does, and the rules allow no such exception.
- Seen: "Judged for linux/amd64", ALL CLEAR, exit 0, with no word of the tag or the import. It's the
  same with no command, if hook.go imports `io` and `--imports` is forgotten.
- It needs no tag. Old has `func F() {}`, and new has `func F() { syscall.Flock(0, 0) }`, which stops
  every caller compiling on Windows. That's rightly undecided. But if both versions have a command
  that uses `syscall.Flock`, it's "Judged for linux/amd64 darwin/arm64", ALL CLEAR. A package under
  `--skip` that uses it does the same.

**3. Renaming a parameter behind `//go:build cgo` raises an alarm.** Both versions have an a.go with
`import _ "net"`. c.go has `//go:build cgo` and no C, and goes from `func F(a int) {}` to
`func F(b int) {}`.

- Right: ALL CLEAR, by SPEC.md and rule 4. Go builds both versions.
- Seen: UNDECIDED, exit 3, with ten errors in Go's own source, such as "undefined:
  _C_struct_addrinfo" in net/cgo_unix.go. Importing net/http or os/user does the same. With fmt
  it's ALL CLEAR.

**4. A version that doesn't type-check gets an all-clear, if go.mod has no `go` line.** Both go.mod
files are just `module ex.com/lib`, and `func F(interface{}) {}` becomes `func F(any) {}`.

- Right: undecided, by rule 1. Go takes such a module for 1.16, so every caller fails with
  "predeclared any requires go1.18 or later". With `go 1.16` written out, the program says so too.
- Seen: ALL CLEAR, exit 0. Adding a generic function is called compatible.

**5. A type that stops meeting a constraint gets an all-clear.** Both versions have
`func F[T interface{ A | int; comparable }](T) {}`, and `type A struct{ x int }` becomes
`type A struct{ x any }`.

- Right: BREAKING or undecided. The plain call `lib.F(lib.A{})` stops compiling. This is rare, but
  that caller has no generic code, so it isn't one of the six kinds that README.md leaves out.
- Seen: "Nothing that's exported has changed", ALL CLEAR, exit 0.

### For the owner to decide
These look deliberate, or are in README.md or NOTES.md, but could hurt. Each of these got ALL CLEAR:
- **Other modules' cgo files are left out.** With `type T = dep.T`, a new version of dep moves `M` to
  a pointer receiver in a file that imports "C". Rule 3 covers that, and the report even lists
  `linux/amd64,cgo` as judged. It's the same in `vendor`. Only NOTES.md gives this limit.
- **Mixes of tags.** A method is added to an interface that takes two files' tags together to see, or
  a tag and Windows. The caller stops compiling, and rule 2 says "always".
- **A release that doesn't build,** because of a `//go:embed` of a missing file, a stray .c file, an
  error in the body of a function in an imported `_x` or `testdata` package, or an `int` that
  overflows on 32 bits.
- **Callers that aren't protected.** `lib.P{1}` once `P` gains a field, `lib.F(struct{}{})` once its
  parameter's empty struct gains one, and a type switch on `lib.R` and `io.Reader` once they're one.

And each of these raised an alarm, though I could find no caller that breaks:
- Adding `a_windows.go`, to port a library to Windows, is undecided, since the old version fails to
  type-check there.
- Renaming a parameter is undecided in a `//go:build generate` script of `package main`, or behind
  `//go:build boringcrypto`. For that one the report says "No target builds it", but
  `--target linux/amd64,goexperiment.boringcrypto` does.
- An unchanged cgo package under `--skip` is undecided, as the first question in NOTES.md says.
- `func New() *list[int]` becoming `func New() *List`, with the same fields, is BREAKING. For a hidden
  type that isn't generic, that's compatible.

## 2027-01-07, a second review, at 8dcc373
The code is the same, so the bugs above stand. This time I generated some 50,000 small releases that
mix aliases, embedding, hidden types, sealed interfaces and generics. go/types tried generated
callers on 10,000 that got an all-clear, and the report's own examples on 15,000 others. I also tried
some 60 pairs by hand: constraints that list types, nested modules, imports with two copies, odd
go.mod files and the toolchain's own tags. There was no panic. A library of 15,000 files took 41 s,
and one with a 40 MB file took 5.

The go.mod and the command are as above. `go build` confirmed each caller that's given here.

### Bugs
**1. A member that becomes ambiguous in one of the library's unnamed structs gets an all-clear.**
The new version adds `func (Log) Close() {}` to this:

    type Log struct{}
    type DB struct{}
    func (DB) Close() {}
    var Default struct{ Log; DB }

- Right: BREAKING. `lib.Default.Close()` fails with "ambiguous selector". README.md calls that
  breaking, and only leaves out callers' own structs.
- Seen: "lib.Log.Close: it was added", ALL CLEAR, exit 0.
- It's the same for `type App = struct{ Log; DB }`, and for `lib.List()[0].ID`, where `List` returns
  `[]struct{ User; Team }` and `Team` gains an `ID` too. With a named struct it's rightly BREAKING.

**2. Renaming a parameter is BREAKING, if a constraint lists pointers to hidden types.** The new
version renames `x` to `y`:

    type a struct{ X int }
    type b struct{ Y int }
    func F[T *a | *b](x T) {}

- Right: ALL CLEAR, by SPEC.md and rule 4.
- Seen: "lib.b.Y: the field can no longer be selected", "In its place there's now lib.a", BREAKING,
  exit 1. It also says that the constraint is looser, and that `b.X` was added.
- Two identical versions get the same, so no release of such a library can pass. That goes for
  `[]a | []b` and `type Node interface{ *a | *b }` too, and for types that are internal or skipped.
  Adding functions that return `*a` and `*b` to both versions made it ALL CLEAR.
- With plain `a | b`, renaming `b` to `d` is BREAKING, though README.md calls that compatible.

**3. A release that imports a package which is no longer in its module gets an all-clear.** a.go
imports `ex.com/lib/internal/x` and calls `x.G()`. The new version only adds internal/x/go.mod, with
`module ex.com/lib/internal/x`, and doesn't require that module.

- Right: undecided, by rule 1, since NOTES.md says that a nested module isn't part of the library.
  Every caller fails, as the module "does not contain package ex.com/lib/internal/x".
- Seen: "Nothing that's exported has changed", ALL CLEAR, exit 0.
- It's the same if the new version deletes internal/x by mistake, and a GOPATH-like `--imports`
  folder still has a copy of the library.

**4. A generic sealed interface whose method starts to use its type parameter gets an all-clear.**
The new version changes `apply()` to `apply(T)`:

    type Opt[T any] interface{ apply() }
    func Verbose() Opt[any] { return nil }
    func Run(Opt[int]) {}

- Right: BREAKING, or undecided as README.md has it where "only type arguments would say". The plain
  call `lib.Run(lib.Verbose())` stops compiling.
- Seen: "Nothing that's exported has changed", ALL CLEAR, exit 0.

**5. A variable's type changes and gets an all-clear, if a dependency names it by an alias.** dep is
supplied by `--imports`, and has `type A = i.A` and `func NewA() i.A`, where `i` is its internal
package and `A` is an empty struct. It has the same for `B`. The library's `var V = dep.NewA()`
becomes `var V = dep.NewB()`.

- Right: BREAKING. `var _ dep.A = lib.V` stops compiling. The type has an exported alias, so it isn't
  hidden by README.md's definition.
- Seen: "Nothing that's exported has changed", ALL CLEAR, exit 0.

**6. Loosening a constraint that embeds a sealed interface is BREAKING.** Both versions have
`type Node interface{ node() }`, and `func Index[T interface{ Node; comparable }](x []T) {}` becomes
`func Index[T comparable](x []T) {}`.

- Right: compatible, by README.md. Every type argument that was allowed still is.
- Seen: "lib.Node: one of the library's types no longer implements it", "The interface in lib.Index
  lacks node", BREAKING, exit 1.

**7. A missing import can make identical versions BREAKING.** Both have `import "time"` and
`func F[S ~[]time.Duration](x S) {}`, and `--imports` is forgotten.

- Right: undecided, exit 3. SPEC.md says so of anything that fails to type-check.
- Seen: "a type parameter's constraint is stricter", from `~[]?` to `~[]?`, BREAKING, exit 1.

**8. Without `--modules`, the library's `vendor` replaces the standard library's own copies.** Both
versions import net/http, and vendor a golang.org/x/net/http2/hpack that differs from Go's. Mine had
just `type Old int`, so this is rare.

- Right: ALL CLEAR. Go builds the library, since net/http keeps its own copy.
- Seen: UNDECIDED, exit 3, with 20 findings such as "undefined: hpack.Decoder" in Go's h2_bundle.go.

### For the owner to decide
Each of these got ALL CLEAR, and isn't plainly among the exceptions in README.md:
- A caller has `type My lib.T` with a method `Name`, and stops compiling once `T` gains a field `Name`.
- A caller's struct embeds a sealed interface and has its own `Close()`. It stops implementing the
  interface once that gains `Close() error`.
- Go refuses the release for a file's name, as with `A.go` beside `a.go`, or `+b.go`.

And each of these raised an alarm, or refused to run, though Go builds it:
- Moving a package into a module of its own at the same import path, which the library then requires,
  is BREAKING even with `--modules`. "was" and "now" both read `func() ex.com/lib/sub.T`.
- Renaming a parameter in a `//go:build !go1.21` fallback is undecided, and no option gets past that.
  README.md says so, but SPEC.md says "never". It's also undecided behind `//go:build gccgo`, if the
  library imports net/http.
- go.mod's `ignore ./tpl` isn't heeded, so a template there that's named t.go is undecided.
- A Latin-1 letter in one of go.mod's comments ends the run with 2.

Two smaller things. With no go.mod, a folder called `errors` takes the place of Go's package, even
for `fmt`, which gave 74 undecided findings. And a changed constant can read the same in "was" and
"now", as 3.14159265 and 3.14159266 do, or two strings that differ after 70 characters.
