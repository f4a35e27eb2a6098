// Finds the files that differ between two versions, for choosing the targets that build them.
import ./golang { File, SourcePackage, Target, is_built }
import ./membership { is_in_library }
import ./reach { Reach }
import ./sources { Library, Root }
import ./targets { known }

// The versions of one changed file: the new and then the old, or just the one that there is.
pub type Change = List<File>

// Returns the files that are new, edited or gone. An edit may be to the //go:build line, so the old
// version of the file counts too.
pub fn changes_in_library(before: Library, after: Library) -> List<Change> {
  differences(by_place(before.root, before.packages), by_place(after.root, after.packages))
}

// Returns a version of each changed file that has one which none of the targets builds.
pub fn unbuilt(changes: [Change], targets: [Target]) -> List<File> {
  changes.filter_map(files => files.first_where(file => is_unseen(file, targets)))
}

pub fn is_unseen(file: File, targets: [Target]) -> Bool {
  not targets.any(target => is_built(file, target)) and is_in_library(file)
}

// Returns the other files that count as changed: in vendor, in modules and in assembly. The library
// needn't use these, so it's no loss if no target builds one.
pub fn changed_elsewhere(before: Library, after: Library, import_roots: [Root]) -> List<File> {
  changes_in_vendor(before, after).flat_map(files => files)
    + changed_in_modules(before, after, import_roots)
    + assembly_only_in(before, after)
    + assembly_only_in(after, before)
}

fn changes_in_vendor(before: Library, after: Library) -> List<Change> {
  was = before.vendored.filter(package => may_use_vendored(before, after, package.import_path))
  now = after.vendored.filter(package => may_use_vendored(before, after, package.import_path))
  differences(by_place(before.root, was), by_place(after.root, now))
}

fn may_use_vendored(before: Library, after: Library, import_path: Str) -> Bool {
  before.module_for(import_path) is none or after.module_for(import_path) is none
}

// Returns the files that differ in the imported packages whose requirement changed. If the module
// is missing then any of them may, so the files that import it are returned in their place.
fn changed_in_modules(before: Library, after: Library, import_roots: [Root]) -> List<File> {
  required = before.requirements.paths() + after.requirements.paths()
  if required.all(path => has_same_module(before, after, path)) { return [] }

  reaches = [Reach(before, import_roots, known), Reach(after, import_roots, known)]
  var changed = List<File>(), unknown = Set<Text>()
  for import_path in Set.of(reaches.flat_map(reach => reach.imported())) {
    if has_same_module(before, after, import_path) { continue }

    was = before.find(import_roots, import_path)
    now = after.find(import_roots, import_path)
    if was.supply == :module_missing or now.supply == :module_missing {
      unknown.add(import_path)
    } else {
      changed += differences(by_name(was.files), by_name(now.files)).flat_map(files => files)
    }
  }

  changed + reaches.flat_map(reach => reach.files_importing(unknown))
}

fn has_same_module(before: Library, after: Library, import_path: Str) -> Bool {
  was = before.module_for(import_path)
  now = after.module_for(import_path)
  was?.path == now?.path and was?.version == now?.version
}

// A function may have lost its body with one of these, or now have one only where it's built.
fn assembly_only_in(library: Library, other: Library) -> List<File> {
  in_other = Set.of(other.packages.flat_map(package => {
    package.assembly.map(file => Text(file.path.trim_prefix(other.root.label)))
  }))

  library.packages.flat_map(package => {
    package.assembly.filter(file => not in_other.has(file.path.trim_prefix(library.root.label)))
  })
}

fn differences(was: Map<Text, read File>, now: Map<Text, read File>) -> List<Change> {
  var changes = List<Change>()
  for place, file in now {
    match was.get(place) {
      none => changes.push([file])
      some(earlier) => if earlier.source != file.source { changes.push([file, earlier]) }
    }
  }

  for place, file in was {
    if not now.has(place) { changes.push([file]) }
  }

  changes
}

fn by_place(root: Root, packages: [SourcePackage]) -> Map<Text, read File> {
  var files = Map<Text, read File>()
  for package in packages {
    for file in package.files { files[file.path.trim_prefix(root.label)] = file }
  }

  files
}

fn by_name(files: [File]) -> Map<Text, read File> {
  var named = Map<Text, read File>()
  for file in files { named[file.path.cut_last('/').1 else file.path] = file }
  named
}
