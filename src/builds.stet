// Narrows a package to the files that one target builds.
import ./golang { File, Go, SourcePackage, Supply, Target, is_built }
import ./outline

// A package with just those files, and what they import.
pub data Build { package: SourcePackage, imports: Set<Text> = Set() }

data BuiltFile { file: read File, imports: List<Text> }

// The library's own cgo files are kept, so that they fail to type-check and can't go unnoticed.
// Returns none if the target builds none of the package.
pub fn build_own(package: SourcePackage, target: Target) -> Build? {
  built = built_files(package.files, target)
  if built.is_empty() { return none }

  assembly = package.assembly.filter(file => is_built(file, target))
  Build {
    package: SourcePackage { ..package, files: files_of(built), assembly },
    imports: imports_of(built),
  }
}

// There's no C compiler here, so other people's cgo files are left out. With the cgo tag, such a
// package is taken as it's built without cgo, unless that would lose other files too.
pub fn build_foreign(package: SourcePackage, target: Target) -> Build {
  if package.supply != :supplied { return Build { package } }

  var built = built_files(package.files, target), cgo_names = List<Text>()
  with_c = built.filter(each => each.imports_c())
  if not with_c.is_empty() and target.tags.has("cgo") {
    cgo_names = with_c.flat_map(each => outline.sites(each.file.source).map((_, site) => site.name))
    without_cgo = Target { ..target, tags: target.tags.filter(tag => tag != "cgo") }
    if built.all(each => each.imports_c() or is_built(each.file, without_cgo)) {
      built = built_files(package.files, without_cgo)
    }
  }

  built.retain(each => not each.imports_c())
  supply = supply_of(has_files: not built.is_empty(), uses_c: not with_c.is_empty())
  Build {
    package: SourcePackage { ..package, files: files_of(built), supply, cgo_names },
    imports: imports_of(built),
  }
}

table supply_of(has_files: Bool, uses_c: Bool) -> Supply {
  true  | _     => :supplied
  false | true  => :unsupplied
  false | false => :no_files
}

fn built_files(files: [File], target: Target) -> List<BuiltFile> {
  from files

  var built = List<BuiltFile>()
  for file in files {
    header = Go.read_header(file, target)
    if header.is_built { built.push(BuiltFile { file, imports: header.imports }) }
  }

  built
}

fn BuiltFile.imports_c(self) -> Bool { @imports.has("C") }

fn files_of(built: [BuiltFile]) -> List<File> { built.map(each => copy each.file) }

fn imports_of(built: [BuiltFile]) -> Set<Text> { Set.of(built.flat_map(each => each.imports)) }
