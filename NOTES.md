# Notes

## Open questions about the spec
- **Is the standard library one of "the supplied folders"?** We read the spec strictly: it isn't,
  unless the author supplies it with `--imports`. Without that, a library that imports `fmt` is
  undecided, and the report says which option to add.
- **Does every change that could stop some program compiling count as breaking?** Nearly every
  addition could, so we make the exceptions that Go's own compatibility promise makes, such as
  struct literals without field names. README.md lists them.
- **Is a new value for a constant breaking?** We say yes, since array lengths and switch cases can
  depend on it. That includes a `Version` string, which an owner may prefer to let through.
- **Is an all-clear for every system, or for the targets that the report lists?** We say the
  latter, and choose them to cover the files that changed. So a change to a common file that only
  breaks an unchanged file for, say, plan9 isn't seen without `--target plan9/amd64`.
- **What if a parameter is renamed in a file that no target builds?** Rule 4 says no alarm, and
  rule 1 says no all-clear for what couldn't be judged. We let rule 1 win, and it's undecided.
- **Can outsiders implement an interface that's sealed by another module's, such as `testing.TB`?**
  We say yes, by embedding that module's types, so any method that it gains is breaking. That errs
  towards an alarm when the method comes from a newer copy of that module in `vendor`.

## Rules that must always hold
1. I never get an all-clear while anything is breaking, fails to type-check or couldn't be judged.
2. Adding a method to an interface that outsiders can implement is always called breaking.
3. Moving a method from a value receiver to a pointer receiver is always called breaking.
4. Renaming a parameter, or moving a function to another file, never raises an alarm.
5. The location of a change really holds the declaration that the report names.
6. Breaking changes come first, none is left out, and each says what calling code stops compiling.
7. Imports come only from the folders that I supplied, and none of my files is changed.

## Other rules
- Test files, files marked `//go:build ignore`, names that start with `.` or `_`, `testdata`,
  nested modules and linked folders aren't part of the library.
- A link that has to be followed, and leads out of the supplied folders, ends the run with 2.
- Commands and internal packages aren't compared, but they have to type-check.
- Packages are matched by their folder, so a new module path is one finding, and not one for each.
- With no go.mod, a package's import path is its folder's path. go.mod's `replace` lines are ignored.
- A changed or added thing is located in the new version, and a removed one in the old. A promoted
  member is located at the type that offers it, and its own declaration is given below that.
- If the only signature that leads to a hidden type changes, the type's own changes are listed too,
  provided that both signatures mention it by the same name.
- Locations are in the real file, whatever `//line` comments say, and columns count bytes.
- Other modules' function bodies aren't checked, and their cgo files are left out.
- A finding that holds for only some of the targets says which.
- A type that's written more than 50 levels deep is undecided.
