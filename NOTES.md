# Notes

## Open questions about the spec
- **Should a tag be tried on each system that's judged?** It's only tried on the first target where
  it switches a file. So a change in k_windows.go that only shows through a `//go:build extra` file
  takes `--target windows/amd64,extra` to see. Trying them all would multiply the time.
- **Are vendored files among "the library's files" whose tags are tried?** We say that those which
  changed are, since rules 2 and 3 could otherwise be broken through one.
- **Should new assembly add targets?** If `func A() {}` becomes `func A()` with only a_amd64.s,
  callers on arm64 break. What `go build` accepts with assembly has to pass, so that's an all-clear
  for linux/amd64, and it takes `--target` to see the rest.

## Rules that must always hold
1. I never get an all-clear while anything is breaking, fails to type-check or couldn't be judged.
   What couldn't be judged is shown as undecided.
2. Adding a method to an interface that outsiders can implement is always called breaking, even if
   it takes a build tag to see it.
3. Moving a method from a value receiver to a pointer receiver is always called breaking, even if it
   takes a build tag to see it.
4. Renaming a parameter, or moving a function to another file, never raises an alarm. That holds
   behind a build tag too, where that code type-checks.
5. The location of a change really holds the declaration that the report names.
6. Breaking changes come first, none is left out, and each says what calling code stops compiling.
7. Imports come only from the folders that I supplied, and none of my files is changed.

## Other rules
- The standard library counts only if it's supplied, with `--imports`.
- Go's own exceptions to compatibility apply, and the six rare kinds of caller that README.md lists
  aren't protected either.
- A constant's new value is breaking, even if it's a `Version` string.
- Outsiders can implement an interface that another module's seals, so any method that it gains is
  breaking, even one that comes from a newer copy of that module in `vendor`.
- An all-clear is for the listed targets. Word sizes need `--target`, and so does a system beyond
  the usual three that differs from another only in its imports.
- A library with files for Linux alone, which fails to type-check for darwin or windows, is
  undecided until its author gives `--target`.
- `unix` counts as a system's name, and `cgo` as a tag. `// +build` lines count if a file has no
  `//go:build` line.
- If a changed file needs a target with tags and several would do, it gets the one on the earliest
  system, then with the fewest tags, then first alphabetically.
- The target on which Go gave no answer is the last that's listed, even if the old version was only
  being checked to see whether it has callers there. Nothing else is reported for that target. A
  stack overflow or a check that's given up on also leaves a message on standard error.
- Test files, files that need just `ignore`, files of `package documentation`, names that start
  with `.` or `_`, `testdata`, nested modules, linked folders and the folders below a `vendor`
  aren't part of the library. A changed file under `ignore && extra` is undecided.
- A link that has to be followed, and leads out of the supplied folders, ends the run with 2.
- Commands and internal packages aren't compared, but they have to type-check.
- Packages are matched by their folder, so a new module path is one finding, and not one for each.
- With no go.mod, a package's import path is its folder's path. go.mod's `replace` lines are ignored.
- A changed or added thing is located in the new version, and a removed one in the old. A promoted
  member is located at the type that offers it, and its own declaration is given below that.
- If the only signature that leads to a hidden type changes, the type's own changes are listed too,
  provided that both signatures mention it by the same name.
- Locations are in the real file, whatever `//line` comments say, and columns count bytes.
- Other modules' function bodies aren't checked, and their cgo files are left out.
- A finding that holds for only some of the targets says which.
- A type is undecided if, with its aliases written out, it's more than 50 levels deep or has more
  than 100,000 parts.
- A function needs a body, unless its package has a `.s` or `.syso` file for that target, or it has
  `//go:linkname` or `//go:wasmimport`. As in `go build`, nothing checks that the assembly defines it.
- An assembly file that's gone counts as a changed file when targets are added where the old version
  type-checks. Otherwise assembly plays no part in choosing targets.
- A library whose module is `std` may import Go's own internal packages. One with no go.mod may
  import no internal packages but its own.
