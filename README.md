# willbreak

willbreak is for the author of a Go library who is about to tag a release. You give it two folders,
with the old version and the new. It tells you which exported changes are compatible, which will stop
your callers' code compiling, and why. If it can't tell, it says that the release is undecided.

It uses Go's own parser and type checker to describe each version. It then checks their positions
against the source, and makes every ruling itself.

## Running it
To build it you need Stet, Go 1.24 or later and a C compiler. The first command below takes a few
minutes, since it also runs the proofs and the tests. It writes the program, and beside it a folder
called `willbreak.foreign`. If you move the program, move that folder with it.

    stet release -o out/willbreak
    out/willbreak example/old example/new

The second command compares the two versions of a small library in example/, and prints this:

```
Breaking changes (2)
  example/new/store.go:5:2: store.Cache.Delete: the method was added to an interface that outsiders can implement
      Code that uses a type of its own as this interface stops compiling, until that type has the method.
      For example: func _(v interface{ Get(string) []byte }) { var _ store.Cache = v }
  example/new/store.go:10:15: store.Key.String: the method now needs a pointer receiver
      Code that uses a plain value as an interface with this method, or calls it on a map's element or a function's result, stops compiling.
      For example: func _(v store.Key) { var _ interface{ String() string } = v }

Compatible changes (1)
  example/new/store.go:12:6: store.NewKey: it was added

Judged for linux/amd64
BREAKING: this release will break callers.
```

Breaking changes come first. Each says what calling code stops compiling, and most come with an
example. The report ends with the *targets* that it holds for, and the verdict. A target is a system
and an architecture, with any build tags.

| Exit code | Meaning |
|-|-|
| 0 | It's an all-clear, since every change is compatible. |
| 1 | Something is breaking. |
| 3 | Nothing is breaking, but something is undecided. |
| 2 | It couldn't run, as when a folder can't be read. |

### On a real library
The program reads only the folders that you name, and fetches nothing. So you have to supply the
standard library, and the module cache that has your dependencies. With the two versions in `old` and
`new`, run this:

    (cd old && go mod download)
    (cd new && go mod download)
    out/willbreak old new --imports "$(go env GOROOT)/src" --modules "$(go env GOMODCACHE)"

Each version is then judged with the modules that its own go.mod requires, which matters because a
new version of a dependency can break callers by itself. If the library requires no modules, or has
them all in `vendor`, leave out `--modules`, since there may then be no cache to name.

There are two more options. `--skip exp` says that the packages in the folder `exp` are free to
change. `--target linux/amd64` names a target to judge for, in place of those that the program would
choose. [What gets judged](#what-gets-judged) has the details of all four.

## Rulings
A change is breaking if code that compiled could stop compiling. Behavior isn't judged.

As in Go's own compatibility promise, these callers aren't protected: struct literals without field
names, conversions between struct types, dot imports, `unsafe`, and structs of their own in which a
new member makes a selector ambiguous. Nor is code that gets at a type only through type inference.
These six rare kinds of caller can also stop compiling after an all-clear:
- A type switch on both `lib.R` and `io.Reader`, once `R` is an alias of that.
- An importer of a folder such as `_x` or `testdata`, which `go build ./...` skips.
- An interface that embeds a sealed one, and has a method whose name that one then gains.
- A struct that holds a `lib.G` of itself, once an unexported field of `G` goes from `*T` to `T`.
- Generic code that uses `==` under `lib.T | int`, once `T` gains an unexported interface field.
- Code that passes an unnamed struct of its own as one of the library's, once that gains a field.

A *public* package is one that callers can import, and that isn't skipped. A *hidden* type is one
that callers can't name, since it's unexported, internal or skipped, and has no exported alias outside
such packages. A *sealed* interface is one that has an unexported method.

| Change | Ruling |
|-|-|
| A parameter or type parameter is renamed, or code moves to another file | Not a change |
| A package, declaration, field or concrete method is added | Compatible |
| One of those is removed, or a promoted member becomes ambiguous | Breaking |
| The module's path or a package's name changes, even to /v2 | Breaking |
| A signature changes, even by gaining `...T`, or a variable's or field's type does | Breaking |
| A function becomes a variable of the same type | Compatible. Any other change of kind is breaking |
| A constant's value or type changes, or it gains or loses a type | Breaking, even for a `Version` string. But a `string` or a `bool` may become untyped |
| A method moves from a value receiver to a pointer receiver | Breaking. The reverse is compatible |
| A method is added to an interface that isn't sealed | Breaking, even if the method is unexported |
| A method is added to a sealed interface | Compatible only if each exposed type that implemented it, or that outsiders could embed to implement it, has the method. They can embed an alias too, or a different type for each unexported method |
| A method is added to an interface that's only sealed by embedding another module's, such as `testing.TB` | Breaking, since outsiders can embed that too. That holds even if the method comes from a newer copy of that module |
| An exposed type or constraint stops implementing a sealed interface | Breaking. Another module's interface counts if the API mentions it, even just by embedding it |
| A struct can no longer be compared with `==` | Breaking |
| A field moves into an embedded struct, or from behind an embedded pointer | Breaking |
| A named struct's fields are reordered, or a tag changes | Compatible |
| A named struct no longer has just the fields of an unnamed one that the library exposes | Breaking, since callers can use one as the other. That leaves out `struct{}` |
| Anything changes in an unnamed struct or interface | Breaking, even if it's unexported |
| A promoted member of an unnamed struct becomes ambiguous, or is hidden by another | As for a named struct. The finding names a declaration that leads to it |
| A type's underlying type changes, even from `int32` to `int64` | Breaking |
| A type is renamed or moved, and an alias is left behind | Compatible, even if it moves to another module |
| Two types of the old API become one, or `type T int` becomes `type T = int` | Breaking, for type switches |
| A hidden type is renamed, exported or merged | Compatible. Its members are compared as usual |
| A hidden type that an exported alias mentions, as in `type A = *a`, is merged | Breaking, for type switches |
| A hidden type is split in two, or replaced by an unnamed type | Breaking |
| A hidden struct changes, and is only ever a pointer parameter, as in `func(*config)` | Not a change |
| Another module's type changes, in `vendor` or with `--modules`, and the library exposes it | As for the library's own |
| The `go` line or the requirements in go.mod change | Not judged in itself. With `--modules`, what a new requirement does to the API is |

### Generics
| Change | Ruling |
|-|-|
| A function or type becomes generic, or loses a type parameter, or a type gains one | Breaking |
| A generic function gains a type parameter | Undecided, since calls may infer it |
| A constraint's terms are reordered, or a hidden type in them is renamed | Not a change |
| A constraint is tightened | Breaking |
| A constraint is loosened | Compatible, but undecided if calls may have inferred types from it |
| A constraint that lists types gains a method | Breaking if it has a term such as `~int`, and otherwise undecided |
| An exported constraint allows fewer types, or more | Breaking, since callers' own generic code can use it |
| A type becomes an alias of an instance, as in `type Ints = List[int]` | Compatible, if `List` is new |
| A sealed interface or its implementer changes, and only type arguments would say if they match | Undecided |

### Also undecided
Each of these is shown as undecided, and prevents an all-clear:
- An error in either version. That includes a missing import, a missing function body,
  `import "C"`, and importing a command, someone else's internal package or a package that the
  library no longer has. What doesn't depend on the error is still ruled on, except in a package that
  can't be parsed.
- With `--modules`, a required module that's imported and wasn't supplied.
- A version that Go's type checker crashes on, or hasn't finished within a minute. The finding names
  the version and the target. No more targets are tried, and what's been found is kept.
- A go.mod in just one of the versions, since the other's import path is then unknown.
- A changed file that none of the targets builds. If no target could, as with `//go:build !go1.21`,
  the report says to check it by hand.
- A position that the source doesn't bear out. Nothing else is then ruled for that target.
- An old version with no package that callers could import. A skipped one counts here.

### Known limits
The program is known to get the following verdicts wrong. [What gets judged](#what-gets-judged) has
the limits on targets and tags.

These can get an all-clear, though callers break:
- Another module changes a file that imports C, as by moving a method there to a pointer receiver.
  Such files aren't read for their types, even if a target with `cgo` is listed.
- The library starts to use a feature from after Go 1.16, such as `any`, and its go.mod has no `go`
  line. Go takes such a module for 1.16, and refuses it.
- A struct `A` gains a field of an interface type, and so stops meeting a constraint such as
  `interface{ A | int; comparable }`.
- A generic sealed interface's method starts to use its type parameter, as when `apply()` in `Opt[T]`
  becomes `apply(T)`. Callers can then no longer pass an `Opt[any]` as an `Opt[int]`.
- A variable goes from `dep.A` to `dep.B`, where those are a dependency's aliases for two of its
  internal types, and the variable gets its type from a call such as `dep.NewA()`.
- A struct `T` gains a field, and a caller's `type My lib.T` has a method of that name.
- A sealed interface gains a method, and a caller's struct that embeds it has another of that name.
- Go refuses the release for a reason that isn't checked here. That can be a `//go:embed` of a
  missing file, a stray .c file, a file's name (as with `A.go` beside `a.go`), an error in the body of
  a function in an imported `_x` or `testdata` folder, or an `int` that overflows on 32 bits.

These are called breaking, though no caller breaks:
- A constraint is loosened so that it no longer embeds a sealed interface, as when
  `interface{ Node; comparable }` becomes `comparable`.
- A constraint has a term such as `~[]time.Duration`, and that import wasn't supplied. This happens
  even if the versions are identical.
- An instance of a hidden generic type is replaced by a plain type with the same fields, as when
  `func New() *list[int]` becomes `func New() *List`.
- A package moves into a module of its own at the same import path, which the library then requires.

These are undecided, though Go builds them:
- The library is ported to a system on which its old version fails to type-check, as by adding the
  `a_windows.go` that it lacked.
- A `//go:build generate` script is edited, or a file behind `boringcrypto`, `gccgo` or `!go1.21` is,
  even just to rename a parameter.
- A template is named like Go code, in a folder that go.mod's `ignore` line leaves out.
- Without `--modules`, `vendor` has a package that the standard library vendors too, such as
  golang.org/x/net/http2/hpack, and the two copies differ.
- The library has no go.mod, and has a folder that's named like one of Go's packages, such as
  `errors`.

A go.mod that isn't UTF-8, even in a comment, ends the run with 2. A constant that has changed can
read the same in the report's "was" and "now", since long values are shortened there.

## What gets judged
### Imports
Imports come only from the folders that you supply. Those are the version's own folder, its `vendor`,
and each `--imports` or `--modules`. That goes for the standard library too.

An `--imports` folder with a go.mod is that module, as one in Go's module cache is. In any other,
a package's import path is its path below the folder.

An import at or below the library's own path has to be one of its packages, unless go.mod requires a
module that could hold it. Otherwise it's an error, and neither a nested module nor a copy in `vendor`
or `--imports` stands in. Callers never see go.mod's `replace` or `exclude` lines, so those are
ignored.

### Modules
With `--modules`, each version is judged with the modules that its own go.mod requires.
- Any folder that's laid out like the cache will do: a module is at `FOLDER/PATH@VERSION`, with each
  capital written as `!` and its small letter. If there are several, the first that has it wins.
- An import that isn't one of the library's own packages belongs to the required module with the
  longest matching path. Neither `vendor` nor `--imports` stands in for that. Other imports are
  found as above, and the standard library keeps its own vendored copies.
- Only the library's own `require` lines count, including indirect ones. **Other modules'
  requirements aren't followed,** so go.mod has to list them all, as `go mod tidy` has done since
  Go 1.17.
- A module that's missing is undecided, if an import on a judged target needs it.
- If both versions import a module, and require different versions of it, the report has a line such
  as `Requires example.com/dep v1.1.0 (was v1.0.0)`. That doesn't affect the verdict.

### Skipping packages
If some of your packages are free to change, name their folders:

    out/willbreak old new --skip exp --skip x/alpha

- A folder is a path below the library's top. It covers the packages in and below it, in both
  versions, so `exp` covers `exp/fast`, but not `expr` or `x/exp`. The top itself, or a folder that
  covers no package in either version, ends the run with 2.
- What code that imports a skipped package would gain or lose is left out of the report and the
  verdict. The report has a line such as `Skipped exp x/alpha`.
- **Other callers keep every promise.** A skipped package is treated as an internal one, so if
  `lib.Open` returns an `exp.Conn`, a change to `Conn` can still be breaking.
- Skipped packages still have to type-check, as internal ones do, and still count in choosing targets
  and for the `Requires` lines. An error, a missing module or an unbuilt changed file in one is
  undecided.

### Targets
The program always judges for linux/amd64. It adds darwin/arm64 and windows/amd64 if they build
different files, and any other target that it takes to build a file that changed, in its old version
or its new.

What a change does also depends on the files that it's built with. So where the old version has
callers, the program adds each target that builds a changed file, even in `vendor`, along with another
set of the library's files. There it also adds darwin/arm64 and windows/amd64 if their imports differ.
For this purpose, an assembly file that's added or gone counts as a changed file. So does a file that
differs between a module's two versions, if its package is imported on some target.

Whether the old version has callers on such a target goes by package:
- A package that fails to type-check there, or imports one that does, has none. It raises no alarm
  there, unless the new version of a package that's judged imports it.
- The other packages are judged, and the target is listed, if one of them is public.
- If all that stops a public package is an import that wasn't supplied, it may have callers. It's
  judged, and the import is undecided.

So an error in a package that a caller doesn't import never hides a break from that caller, with one
exception. **A tag whose files have only imports, one of which fails, adds no target.** That keeps an
unchanged tools.go from raising an alarm, but a break that only shows with that tag goes unseen.

The verdict is only for the targets that the report lists. It takes `--target` to judge other mixes
of tags, the same tags on another system, other word sizes, or a system beyond the usual three that
differs from another only in its imports. Only the targets that you name are then judged:

    out/willbreak example/old example/new --target linux/amd64 --target js/wasm,purego

### Build tags
The program takes tags from each of the library's files, in either version, and from each changed
file in `vendor` or an imported module. It tries each tag that the `//go:build` line names, and the
fewest that the file needs together, with ties going alphabetically. It tries them on the first target
where they switch that file on or off, and adds that target on the same terms as any other. It never
sets `ignore`, or the name of a system, an architecture or a Go version. Targets with tags are listed
last, alphabetically.

**Unchanged files in a module or in `vendor` add no tags, and no targets beyond the usual three.** So
a change that only shows through one of those, such as a plan9 or `//go:build extra` file, can get an
all-clear. `--target` gets past that limit, as in `--target linux/amd64,extra`.

### cgo
`cgo` is a tag like any other, and `import "C"` is undecided, like any import that wasn't supplied.
So a library with such a file behind `//go:build cgo` is still judged with that tag, but gets no
all-clear for a change that's built along with it. `--target linux/amd64` leaves the file out, since
a target only has the tags that you name, and then says nothing of the cgo build. That doesn't work
if the file has changed, or if it has no such `//go:build` line.

## What's proved
The program is written in Stet, whose compiler can prove that a rule holds for every input, where a
test only tries some. `stet prove` checks those proofs, and `stet test --scripts` runs the tests.

In short, it's proved that adding a method to an ordinary interface, moving a method to a pointer
receiver and removing an exported declaration are called breaking. It's also proved that you get no
all-clear once anything breaking or undecided has been found. It isn't proved that every break is
found, since the other rulings, the choice of targets and the code that's written in Go are only
tested. The rest of this part says exactly how far each proof goes.

These limits apply to every rule below:
- The proofs start from Go's description of each version, and take its types on trust.
- They cover only the targets and packages that are judged, and choosing those is only tested. A
  package whose old version fails to type-check on a target may be left out there without a word,
  even if the target is listed. Nothing is left out of a target that you name with `--target`.
- It's only tested that the two folders are passed on as old and new, that `--skip` is applied to
  both, and that the program never panics or loops.

- **Added methods and pointer receivers.** Two rules hold for each exported type of a public package,
  if both versions define it under one name, with the same number of type parameters:
  - If it was an interface that embedded nothing and had only exported methods, each new method that
    it lists is called breaking.
  - If it isn't an interface, each exported method whose receiver went from `T` to `*T` is called
    breaking. That leaves out a type with two members of one name, which Go reports as an error.
- **The same rules for other types,** such as aliases, hidden types and those that embed others, hold
  once an old type has been matched with a new one. If an interface's old methods are known and all
  exported, each added one is called breaking. So is each exported method that a value had and that
  now needs a pointer. Matching such types, and working out their methods, are only tested.
- **Exposed types are compared.** If a signature or another type is judged to be unchanged, each named
  type that was found in it has its members compared, unless it's a pointer parameter there. Finding
  those named types is only tested, and so is choosing which types of a declaration to judge.
- **Removals.** An exported function, type, variable or constant that's gone from a package which is
  still public is called breaking, at the place where it was. Removing a method, a field or a whole
  package is only tested.
- **No finding is lost.** Whatever is found in comparing a package, a declaration or a type counts in
  the verdict, and keeps its location. A changed file that's found to be unbuilt counts too. Each
  comparison is of the two versions as they're built for one target, but that each target gets its
  turn is only tested. Three things are dropped on purpose: a finding that the library is empty,
  unless it's so on every target, a first try at a comparison, if a hidden type was matched wrongly,
  and a finding about an unnamed struct's member that's compatible or repeats one about its own type.
- **No answer from Go.** Once a type check has been given up on, no other is started, and there's an
  undecided finding. Noticing the crash or the end of the minute is only tested, and so is naming the
  right version and target.
- **The module's path.** There's no all-clear if the paths that were read from the two go.mod files
  differ, or if there's only one. Reading them is only tested.
- **Required modules.** With `--modules`, an import gets the required module with the longest matching
  path, by whole elements, and then isn't looked for in `vendor` or `--imports`. If that module is
  missing, and Go answers, there's an undecided finding at the requirement. Reading the requirements,
  finding a module's folder and following every import are only tested.
- **Skipped packages.** `--skip` marks a package just if it's in or below one of the folders, by
  whole elements. The report always has the line that lists those folders. No declaration of a
  skipped package is among the names that are compared. Tidying and refusing folders, carrying the
  mark through Go's description, and leaving out whole packages and the types that nothing else
  exposes are only tested.
- **The all-clear.** The verdict is an all-clear just when every finding is compatible. An error that
  Go reports for what's judged, in either version, gives an undecided finding. Once the program has
  accepted its arguments, it exits with 0 only if it judged the release, and every finding is
  compatible. Printing the report gives the verdict's exit code, or 2 if it can't all be written.
  That the program ends with that step, and returns that code, is only tested.
- **Positions.** Each top-level declaration that Go describes, and each method that's declared on
  one, has to be spelled at the line and column that Go gives, in a file that was supplied. If a
  position is refused, that target gets undecided findings and no others, in place of the rulings
  above. Except for removals, it's only tested that a finding is given the right position.
- **Order.** Sorting the findings loses none, and puts the breaking ones first, and then the missing
  modules.

## What's checked on every run
Code that's only tested checks that a name is declared at its position, and not just spelled there.
It also checks the positions of fields, interface methods and package clauses, and that Go has left
out no exported declaration.

The build enforces that the program only reads files, and only those that its arguments name. The
Go code runs in a sandbox, and sees only the text that it's passed.

## What's only tested
All the other rulings are only tested. That includes those on sealed interfaces, and that renaming a
parameter, moving code or changing nothing raises no alarm. The Go code is only tested too, and so are
reading the folders, choosing the targets and tags, telling which packages are internal or have no
callers, the `Requires` lines, and turning the findings into the report's lines.

- Go's type checker is the referee. The examples in the tests' findings must compile against the old
  version and fail against the new, and their locations are looked up in the source.
- Some 240 callers are tried on generated releases, which make up to five changes at once to a
  library with constants, generics, an internal package and a vendored one. Each caller that stops
  compiling has to be accounted for by a finding about a name that it reaches. Renaming and moving
  are tried on those libraries too, and so is skipping a package in place of making it internal.
- Generated unnamed structs have to get the same breaking rulings as named ones. Generated
  constraints that list hidden types must raise nothing if they're the same, renamed or reordered.
- On generated libraries with build constraints, the report has to list just the breaking changes
  that a model gives for each system. Adding a method, moving one to a pointer receiver and renaming
  a parameter are each tried behind generated mixes of systems and tags.
- On generated libraries whose packages import one another, and fail in various ways on one target,
  the report has to have just the breaks, the doubt and the target that a model gives.
- A module whose change is behind a generated mix of systems and tags has to get the same report as
  a vendored copy of it.
- A library's cgo build is tried on each system, with Go's own packages that use C as its imports.
- The go command is the referee for which folders and files are built on each architecture, which
  imports are allowed, and which functions need a body. Releases that matter on just one target are
  tried for each that it has.
- slow/no_answer.sh waits out the minute on code that Go never finishes. `stet test` doesn't run it.

## Speed
On four cores, comparing all of Go's standard library with itself takes 15 to 26 seconds for the
three default targets, and 5 to 8 for one. Each further target takes about as long again, and ruling
one out takes half that. With one common file edited it has over 100 targets, and takes some 17
minutes. A small library that imports net/http takes 10 to 20 seconds, or 2 with one `--target`.

The size of a module cache makes no difference, since only imported packages are read. A library
that imports net/http and parts of eight real modules takes 5 seconds, or 20 if a common file of
theirs differs. If every file of golang.org/x/sys/unix differs, that adds some 40 targets, and takes
4 minutes.

Long chains of embedding are slow: 1,000 structs take 3 seconds, and 300 interfaces take 2, but 1,000
take over 20. Go's own checker can take over a minute on interfaces that embed one another by two
routes at each of some 23 levels, and they're then undecided.
