// Asks Go's go/parser and go/types about source text. golang.go answers the port.
//
// The Go code runs in a sandbox with no access to the user's files, and sees only the text that's
// passed to it. It describes one version at a time, and never compares two.
import glue
import ./api { Api }
import ./go_mod { Requirement }

pub data File { path: Text, source: List<u8> }

// What became of the search for a package's files. An import that Go isn't given at all, such as a
// package of the library's that the target doesn't build, counts as `no_files`.
pub type Supply =
  | supplied
  | no_files  // Its module or its folder has none, or none for the target. Go would refuse it.
  | gone  // Only the library could have it, and doesn't. Go would refuse it too.
  | unsupplied  // No supplied folder has it, or all its files import C. Go may well build it.
  | module_missing  // No cache has its module. judge.stet reports that, in place of Go's errors.

// `id` is what matches a package across versions. It's the folder, as in . or ./sub, for one of
// the library's own, so that it survives a change of module path. For others it's the import path,
// or with --modules, vendor/PATH for a copy in the standard library.
pub data SourcePackage {
  id: Text,
  import_path: Text,
  is_own: Bool,
  files: List<File>,
  supply: Supply = :supplied,
  module: Requirement? = none,  // the required module that it belongs to
  cgo_names: List<Text> = [],   // with the cgo tag, what its files that import C would declare
  is_standard: Bool = false,    // if so, it imports PATH from vendor/PATH where there is one

  // The rest are only given for the library's own packages.
  module_path: Text = "",     // as in go.mod, or empty if there's none
  go_version: Text = "",      // as in go.mod, or empty for the latest
  assembly: List<File> = [],  // its .s and .syso files

  // If so, code that imports it has no promise. That's because of --skip, or because its old
  // version can have no callers on this target.
  is_exempt: Bool = false,
}
  where (supply == :supplied) == not files.is_empty(),
    supply != :module_missing or module is not none

// What a program is built for, such as linux and amd64, with any build tags.
pub data Target { system: Text, architecture: Text, tags: List<Text> = [] }

// `is_built` says whether the file's name and its //go:build line let it be built for a target.
// The go command skips a file that says `package documentation`, so no target builds that.
pub data Header { is_built: Bool, is_documentation: Bool, imports: List<Text> }

// A part of a build constraint, with each "not" moved onto the tags. The numbers are the positions
// of earlier parts in the same list.
pub type Clause =
  | tag(name: Text, is_set: Bool)
  | both(left: Int, right: Int)
  | either(left: Int, right: Int)

pub port Go {
  read_header(file: File, target: Target) readonly -> Header

  // The last clause is the whole constraint. There are none if the file has no valid one.
  read_constraint(file: File) readonly -> List<Clause>

  // Type-checks the library's own packages. An import can only resolve to one of `packages`.
  describe(packages: [SourcePackage], architecture: Str) readonly within 1m
    -> ok(Api) | failed(glue.LibraryError)
}

pub fn is_built(file: File, target: Target) -> Bool { Go.read_header(file, target).is_built }
