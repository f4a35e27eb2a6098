# Notes

## Open questions about the spec
- **Is the standard library one of "the supplied folders"?** We read the spec strictly: it isn't,
  unless the author supplies it with `--imports`. Without that, a library that imports `fmt` is
  undecided, and the report says which option to add.
- **Does every change that could stop some program compiling count as breaking?** Nearly every
  addition could, so we make the exceptions that Go's own compatibility promise makes, such as
  struct literals without field names. README.md lists them.
- **Is a new value for a constant breaking?** We say yes, since array lengths and switch cases can
  depend on it. That includes a `Version` string, which an owner may prefer to let through.
- **Is an all-clear for every system, or for the targets that the report lists?** We say the
  latter, and choose them as README.md says. Build tags, `cgo` among them, are only tried with
  `--target`. So is a system that builds the same files as another, and differs only in its word
  size or, beyond the usual three, its imports. Judging all 47 would take 15 times as long or more.
- **Should a library that only compiles on Linux get an all-clear?** If it has files for Linux alone,
  and fails to type-check for darwin or windows, it's undecided until `--target` is given. The
  alternative is to skip a usual target that the old version never worked on.
- **Should these callers be protected too?** Each can stop compiling after an all-clear. Protecting
  them would raise an alarm on changes that are usually harmless.
  - A type switch on both `lib.R` and `io.Reader`, once `R` is an alias of that.
  - An importer of a folder such as `_x` or `testdata`, which `go build ./...` skips.
  - An interface that embeds a sealed one, and has a method whose name that one then gains.
  - A struct that holds a `lib.G` of itself, once an unexported field of `G` goes from `*T` to `T`.
  - Generic code that uses `==` under `lib.T | int`, once `T` gains an unexported interface field.
  - Code that passes an unnamed struct of its own as one of the library's, once that gains a field.
- **What if a parameter is renamed in a file that no target builds?** Rule 4 says no alarm, and
  rule 1 says no all-clear for what couldn't be judged. We let rule 1 win, and it's undecided.
- **Can outsiders implement an interface that's sealed by another module's, such as `testing.TB`?**
  We say yes, by embedding that module's types, so any method that it gains is breaking. That errs
  towards an alarm when the method comes from a newer copy of that module in `vendor`.

## Rules that must always hold
1. I never get an all-clear while anything is breaking, fails to type-check or couldn't be judged.
2. Adding a method to an interface that outsiders can implement is always called breaking.
3. Moving a method from a value receiver to a pointer receiver is always called breaking.
4. Renaming a parameter, or moving a function to another file, never raises an alarm.
5. The location of a change really holds the declaration that the report names.
6. Breaking changes come first, none is left out, and each says what calling code stops compiling.
7. Imports come only from the folders that I supplied, and none of my files is changed.

## Other rules
- Test files, files marked `//go:build ignore`, names that start with `.` or `_`, `testdata`,
  nested modules, linked folders and the folders below a `vendor` aren't part of the library.
- A link that has to be followed, and leads out of the supplied folders, ends the run with 2.
- Commands and internal packages aren't compared, but they have to type-check.
- Packages are matched by their folder, so a new module path is one finding, and not one for each.
- With no go.mod, a package's import path is its folder's path. go.mod's `replace` lines are ignored.
- A changed or added thing is located in the new version, and a removed one in the old. A promoted
  member is located at the type that offers it, and its own declaration is given below that.
- If the only signature that leads to a hidden type changes, the type's own changes are listed too,
  provided that both signatures mention it by the same name.
- Locations are in the real file, whatever `//line` comments say, and columns count bytes.
- Other modules' function bodies aren't checked, and their cgo files are left out.
- A finding that holds for only some of the targets says which.
- A type is undecided if, with its aliases written out, it's more than 50 levels deep or has more
  than 100,000 parts.
- A function with no body is taken to be written in assembly.
- A library with no go.mod, or whose module is `std`, may import Go's own internal packages.
