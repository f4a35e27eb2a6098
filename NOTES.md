# Notes

## Rules that must always hold
1. I never get an all-clear while anything is breaking, fails to type-check or couldn't be judged.
   What couldn't be judged is shown as undecided.
2. Adding a method to an interface that outsiders can implement is always called breaking, even if
   it takes a build tag to see it, or only a requirement changed.
3. Moving a method from a value receiver to a pointer receiver is always called breaking, even if it
   takes a build tag to see it, or only a requirement changed.
4. Renaming a parameter, or moving a function to another file, never raises an alarm. That holds
   behind a build tag too, where that code type-checks.
5. The location of a change really holds the declaration that the report names.
6. Breaking changes come first, none is left out, and each says what calling code stops compiling.
7. Imports come only from the folders that I supplied. Whatever a go.mod says, nothing is read
   outside them, and nothing is fetched or written.
8. With `--modules`, each version is judged with exactly the module versions that its own go.mod
   requires. If one that's needed is missing, no other copy stands in, and there's no all-clear.
9. A report made with `--skip` always says which folders were skipped.
10. `--skip` only withdraws the promise to code that imports a skipped package. These rules hold for
    all other callers.
11. An error in a package that a caller doesn't import never hides a break from that caller. The one
    exception is that a tag whose files have only imports, one of which fails, adds no target.
12. Two identical versions that type-check are never BREAKING.

Rules 2 and 3 don't cover a type that only a skipped package offers. And a change that only shows
through an unchanged file in a module or in `vendor` may take `--target` to see, as README.md says.

## Other rules
These are the ones that neither SPEC.md nor README.md gives.

### What's part of the library
- Test files, files that need just `ignore`, files of `package documentation`, names that start
  with `.` or `_`, `testdata`, nested modules, linked folders and the folders below a `vendor`
  aren't part of the library. A changed file under `ignore && extra` is undecided.
- Commands and internal packages aren't compared, but they have to type-check.
- Packages are matched by their folder, so a new module path is one finding, and not one for each.
  With no go.mod, a package's import path is its folder's path.
- A link that has to be followed, and leads out of the supplied folders, ends the run with 2.
- A function needs a body, unless its package has a `.s` or `.syso` file for that target, or it has
  `//go:linkname` or `//go:wasmimport`. As in `go build`, nothing checks that the assembly defines it.
  Replacing a body with assembly for amd64 alone is undecided.

### Imports
- Go can import a folder such as `_x` or `testdata`, so doing that is no error, unless it's in a
  nested module. Importing anything else that isn't part of the library by the library's own path is
  an error, even from a dependency. The standard library then uses its own vendored copy, if it has
  one. Without `--modules`, any `require` line that could hold the import lifts that error, whatever
  its version, and go.mod's requirements are read for nothing else.
- A library whose module is `std` may import Go's own internal packages. One with no go.mod may
  import no internal packages but its own.
- Other modules' function bodies aren't checked, and their files that import C are left out. With
  the `cgo` tag, such a package is taken as it's built without cgo, unless some of its other files
  need that tag. Then it keeps them, and it's no error that they use names from the C files.
- What only an import's C files declare counts as an import that wasn't supplied, with the `cgo` tag.
  So does a package that has no other files, on any target. An import that was supplied, but has no
  files at all for a target, is an ordinary error.

### Targets and tags
- A library with files for Linux alone, which fails to type-check for darwin or windows, is
  undecided until its author gives `--target`.
- `unix` counts as a system's name. `// +build` lines count if a file has no `//go:build` line.
- If a changed file needs a target with tags and several would do, it gets the one on the earliest
  system, then with the fewest tags, then first alphabetically.
- In asking whether a tag's files have only imports, changed files count in both versions.
- Assembly only plays a part in choosing targets if a file of it is added or gone.
- Where targets go by package:
  - One on which nothing of the old version fails is added even if no public package is built there.
    Otherwise it's the old version that must have a public package to judge.
  - A package that only the new version builds there is judged.
  - One that has no callers is treated as internal if a judged package starts to import it. Only its
    new version's errors are reported.
  - Of the targets that build the same files, a later one is added if it has a package to judge that
    the earlier ones left out.
  - An error is put down to an import that wasn't supplied if it's in a declaration that leads to
    that import, directly or not. An undefined name only is if the import could have declared it.
- The target on which Go gave no answer is the last that's listed, even if the old version was only
  being checked to see whether it has callers there. Nothing else is reported for that target. A
  stack overflow or a check that's given up on also leaves a message on standard error.

### Comparing types
- An unnamed struct's members count wherever the struct is compared, even as a parameter, but not in
  an unexported field. A change that's reported of a type which it embeds isn't reported of it too.
- A hidden type in a constraint's list is matched by its name, or else by where else it's used, by
  its members and lastly by its place in the list. So if several that have the same members are
  renamed, and the list changes too, they can be mismatched, and raise a false alarm.
- If the only signature that leads to a hidden type changes, the type's own changes are listed too,
  provided that both signatures mention it by the same name.
- A type is undecided if, with its aliases written out, it's more than 50 levels deep or has more
  than 100,000 parts.

### The report
- A changed or added thing is located in the new version, and a removed one in the old. A promoted
  member is located at the type that offers it, and its own declaration is given below that.
  Locations are in the real file, whatever `//line` comments say, and columns count bytes.
- A finding that holds for only some of the targets says which.
- Where "was" and "now" would read the same, every package in their types is written by import path.
  The top package of a library with no go.mod keeps its name. Examples use names.

### With `--modules`
- A requirement that isn't a path and a version, or a module that's required at two versions, ends
  the run with 2, naming the go.mod and the line. A version looks like `v1.2.3`, so `latest` isn't
  one. The same requirement may be given twice.
- A package that its module lacks is an import error. No module with a shorter path is tried.
- The standard library is an `--imports` folder whose go.mod says `module std`.
- A missing module gets one finding for each go.mod that needs it, at the required path and before
  the other undecided findings. It replaces the errors of those imports, and of names that only they
  could have declared. A target where the old version needs it is still judged, but for rule 11's
  exception.
- Modules' files are compared by import path, so a package may move to another module, and the
  imported files of a module that only one version requires count as changed. If a requirement
  changed and either version of the module is missing, the files that import it count as changed.
  Copies in `vendor` that neither version can use add no targets.
- A package is imported "on some target" if, on one system and architecture, each file on the way to
  it is built with some tags. They needn't be the same tags for each file.
- The `Requires` lines are sorted by path. The two versions needn't import the module on the same
  judged target.

### With `--skip`
- Any number of leading `./` and trailing `/` are dropped. Nothing else is tidied, so `x/../exp`
  covers no package. If several folders are refused, the first that was given is named.
- A folder may cover just commands, internal packages or packages that no judged target builds. One
  whose files aren't part of the library covers no package.
- A folder is listed even if it's below another that's skipped.
- No example imports a skipped package.
