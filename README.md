# willbreak

Compares two versions of a Go library, and tells its author which exported changes are compatible,
which break callers, and why. Go's go/parser and go/types only describe each version. This program
checks their positions against the source, and makes every ruling itself.

## Running it
Building needs Stet, Go 1.24 or later and a C compiler. Keep `main.foreign` beside the program.

    stet release -o out/willbreak
    out/willbreak example/old example/new

```
Breaking changes (2)
  example/new/store.go:5:2: store.Cache.Delete: the method was added to an interface that outsiders can implement
      Code that uses a type of its own as this interface stops compiling, until that type has the method.
      For example: func _(v interface{ Get(string) []byte }) { var _ store.Cache = v }
  example/new/store.go:10:15: store.Key.String: the method now needs a pointer receiver
      Code that uses a plain value as an interface with this method, or calls it on a map's element or a function's result, stops compiling.
      For example: func _(v store.Key) { var _ interface{ String() string } = v }

Compatible changes (1)
  example/new/store.go:12:6: store.NewKey: it was added

Judged for linux/amd64
BREAKING: this release will break callers.
```

It exits with 0 for an all-clear, 1 if anything is breaking, 3 if nothing is but something is
undecided, and 2 if it can't run, as when a folder can't be read. A breaking change comes with an
example unless that would need a type that callers can't name, or more than one function.

**Imports** come only from the folders that you supply: the version's own, its `vendor`, and each
`--imports`. That goes for the standard library too, so most libraries need this:

    out/willbreak example/old example/new --imports "$(go env GOROOT)/src"

An `--imports` folder with a go.mod is that module, as one in Go's module cache is. In any other,
a package's import path is its path below the folder.

**Targets.** It judges for linux/amd64. It adds darwin/arm64 and windows/amd64 if they build
different files, and any other target that it takes to build a file that changed, in its old version
or its new. It also adds one that builds another combination of the changed files, if the old version
type-checks there. The verdict is only for the targets that the report lists. To choose for yourself,
or to set build tags, repeat `--target`:

    out/willbreak example/old example/new --target linux/amd64 --target js/wasm,purego

## Rulings
A change is breaking if code that compiled could stop compiling. Behavior isn't judged.

As in Go's own compatibility promise, these callers aren't protected: struct literals without field
names, conversions between struct types, dot imports, `unsafe`, and structs of their own in which a
new member makes a selector ambiguous. Nor is code that gets at a type only through type inference.

A *hidden* type is one that callers can't name, since it's unexported or internal and has no
exported alias. A *sealed* interface is one that has an unexported method.

| Change | Ruling |
|-|-|
| A parameter or type parameter is renamed, or code moves to another file | Not a change |
| A package, declaration, field or concrete method is added | Compatible |
| One of those is removed, or a promoted member becomes ambiguous | Breaking |
| The module's path or a package's name changes, even to /v2 | Breaking |
| A signature changes, even by gaining `...T`, or a variable's or field's type does | Breaking |
| A function becomes a variable of the same type | Compatible. Any other change of kind is breaking |
| A constant's value or type changes, or it gains or loses a type | Breaking, but a `string`, `bool` or `complex128` may become untyped |
| A method moves from a value receiver to a pointer receiver | Breaking. The reverse is compatible |
| A method is added to an interface that isn't sealed | Breaking, even if the method is unexported |
| A method is added to a sealed interface | Compatible only if each exposed type that implemented it, or that outsiders could embed to implement it, has the method |
| An exposed type stops implementing a sealed interface | Breaking |
| A struct can no longer be compared with `==` | Breaking |
| A field moves into an embedded struct, or from behind an embedded pointer | Breaking |
| A named struct's fields are reordered, or a tag changes | Compatible |
| A named struct no longer has just the fields of an unnamed one that the library exposes | Breaking, since callers can use one as the other. That leaves out `struct{}` |
| Anything changes in an unnamed struct or interface | Breaking, even if it's unexported |
| A type's underlying type changes, even from `int32` to `int64` | Breaking |
| A type is renamed or moved, and an alias is left behind | Compatible |
| Two types of the old API become one, or `type T int` becomes `type T = int` | Breaking, for type switches |
| A hidden type is renamed, exported or merged | Compatible. Its members are compared as usual |
| A hidden type that an exported alias mentions, as in `type A = *a`, is merged | Breaking, for type switches |
| A hidden type is split in two, or replaced by an unnamed type | Breaking |
| A hidden struct changes, and is only ever a pointer parameter, as in `func(*config)` | Not a change |
| Another module's type changes in `vendor`, and the library exposes it | As for the library's own |
| The `go` line or the requirements in go.mod change | Not judged |

### Generics
| Change | Ruling |
|-|-|
| A function or type becomes generic, or loses a type parameter, or a type gains one | Breaking |
| A generic function gains a type parameter | Undecided, since calls may infer it |
| A constraint is tightened | Breaking |
| A constraint is loosened | Compatible, but undecided if calls may have inferred types from it |
| A constraint that lists types gains a method | Breaking if it has a term such as `~int`, and otherwise undecided |
| An exported constraint allows fewer types, or more | Breaking, since callers' own generic code can use it |
| A type becomes an alias of an instance, as in `type Ints = List[int]` | Compatible, if `List` is new |
| A sealed interface or its implementer changes, and only type arguments would say if they match | Undecided |

### Also undecided
- An error in either version. That includes a missing import, and `import "C"`. What doesn't depend
  on the error is still ruled on, except in a package that can't be parsed.
- A changed file that none of the targets builds.
- A position that the source doesn't bear out. Nothing else is then ruled for that target.
- An old version with no package that callers could import.

## What's proved
- The verdict is an all-clear just when every finding is compatible, and otherwise the report's exit
  code isn't 0.
- An error that Go reports in either version gives an undecided finding. Combining the targets
  loses no finding, other than that the library is empty on some of them. The code that carries
  findings from one of these steps to the next is only tested.
- When two versions of an interface are compared, and the old methods are known and all exported,
  each added method is called breaking. When two versions of a type that isn't an interface are
  compared, so is each exported method that a value had and that now needs a pointer. Finding the
  types to compare, and working out their methods, is only tested.
- Putting the findings in order loses none, and puts the breaking ones first. Printing them is only
  tested.
- A line and column are only accepted if the name is spelled there. That it's declared there, and
  not just mentioned, is checked on every run by code that's only tested.

The build enforces that the program only reads files, and only those that its arguments name. The
Go code runs in a sandbox, and sees only the text that it's passed.

## What's only tested
All the other rulings, and the Go code. Go's type checker is the tests' referee: the examples in the
tests' findings must compile against the old version and fail against the new, and after an
all-clear on a generated library, some 200 callers must still compile if they did before. Renaming
parameters and moving code are tested on generated libraries too.

Comparing all of Go's standard library with itself takes about 3 seconds. Aliases are expanded
wherever they're used, so dozens of aliases that each use the last one twice would exhaust memory.
