// Finds the packages that a library imports on any target, without reading any others.
import ./golang { File, Go, SourcePackage, Target }
import ./sources { Library, Root }
import ./tags { builds_with_some_tags }

data Importer { file: File, imports: List<Text> }

// The files of each package that's been reached, by import path. That includes the library's own.
pub type Reach { own: Set<Text>, packages: Map<Text, List<Importer>> }

pub fn Reach.new(library: Library, import_roots: [Root], platforms: [Target]) -> Reach {
  var packages =
    Map.of(library.packages, package => (package.import_path, importers(package, platforms[0])))
  own = Set.of(packages.keys())
  for platform in platforms {
    var seen = copy own, pending = own.keys()
    while pending.pop() is some(import_path) {
      files = packages.get_or_insert_by(
        import_path,
        () => importers(library.find(import_roots, import_path), platform),
      )

      // Most files import nothing new, and then there's no need to ask Go whether they're built.
      for importer in files {
        unseen = importer.imports.filter(path => not seen.has(path))
        if not unseen.is_empty() and builds_with_some_tags(importer.file, platform) {
          seen.extend(unseen)
          pending.extend(unseen)
        }
      }
    }
  }

  Reach { own, packages }
}

// The standard library imports no module, and other people's cgo files are left out. A file's
// imports are the same for any target.
fn importers(package: SourcePackage, target: Target) -> List<Importer> {
  if package.is_standard { return [] }

  package.files
    .map(file => Importer { file, imports: Go.read_header(file, target).imports })
    .filter(importer => package.is_own or not importer.imports.has("C"))
}

// Returns the import paths that aren't the library's own.
pub fn Reach.imported(self) -> List<Text> { @packages.keys().filter(path => not @own.has(path)) }

pub fn Reach.files_importing(self, import_paths: Set<Text>) -> List<File> {
  var found = List<File>()
  for _, files in @packages {
    for importer in files {
      if importer.imports.any(path => import_paths.has(path)) { found.push(importer.file) }
    }
  }

  found
}
