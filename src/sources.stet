// Reads the supplied folders, and finds in them the packages that a library imports.
import io
import ./api { Position }
import ./builds { Build, build_foreign, build_own }
import ./go_mod { GoMod, Requirement }
import ./golang { File, SourcePackage, Supply, Target }
import ./membership { is_package }
import ./modules { cache_folder, owner }

// A folder of packages. Each one's import path is `prefix` and then its path below the folder.
// `label` is what the user called the folder.
pub data Root { folder: Path, label: Text, prefix: Text, go_mod: GoMod? }

// The packages have the files for every target.
pub data Library {
  root: Root,
  packages: List<SourcePackage>,
  vendored: List<SourcePackage>,  // all that's below the vendor folder
  requirements: Requirements,
}

// What go.mod requires. With --modules each module is looked for in the caches, by its path and
// version. Without, only the paths matter, and no line is refused.
pub type Requirements =
  | from_caches(caches: List<Root>, by_path: Map<Text, Requirement>)
  | paths_only(List<Text>)

pub data NoModulePath { file: Text }

pub fn open_root(folder: Path, label: Str) -> Root {
  root = Root { folder, label: label.trim_suffix("/"), prefix: "", go_mod: none }
  if not io.list_names(folder).has("go.mod") { return root }

  go_mod = go_mod.parse(io.read_text("{folder}/go.mod"))
    else fail NoModulePath { file: "{root.label}/go.mod" }

  // The standard library is the one module whose path isn't part of its import paths.
  Root { ..root, prefix: if go_mod.path == "std" { "" } else { go_mod.path }, go_mod }
}

// A cache may be huge, so this only sees that it's there. Its packages are read as they're
// imported.
pub fn open_cache(folder: Path, label: Str) -> Root {
  _ = io.list_names(folder)
  Root { folder, label: label.trim_suffix("/"), prefix: "", go_mod: none }
}

pub fn Root.module_position(self) -> Position? {
  Position { file: "{@label}/go.mod", line: (try @go_mod).line, column: 1 }
}

pub fn read_library(take root: Root, caches: [Root]) -> Library {
  requirements = read_requirements(root, caches)
  var packages = List<SourcePackage>()
  add_own_packages(root, "", edit packages)

  var vendored = List<SourcePackage>()
  if root.list("").any(entry => entry.name == "vendor" and entry.stat.kind == :folder) {
    add_vendored_packages(root, "", edit vendored)
  }

  Library { root, packages, vendored, requirements }
}

fn read_requirements(root: Root, caches: [Root]) -> Requirements {
  text: Text = if root.go_mod is none { "" } else { io.read_text("{root.folder}/go.mod") }
  if caches.is_empty() { return :paths_only(go_mod.required_paths(text)) }

  :from_caches(caches, go_mod.requirements(text, "{root.label}/go.mod"))
}

pub fn Requirements.paths(self) -> List<Text> {
  match self {
    :from_caches(_, by_path) => by_path.keys()
    :paths_only(paths) => paths
  }
}

// Returns the module that an import is taken from. Without --modules, there's none.
pub fn Library.module_for(self, import_path: Str) -> Requirement? {
  if @requirements is :from_caches(_, by_path) { owner(by_path, import_path) } else { none }
}

fn Library.uses_caches(self) -> Bool { @requirements is :from_caches(_, _) }

fn add_vendored_packages(root: Root, import_path: Str, edit packages: List<SourcePackage>) {
  below = join("vendor", import_path)
  entries = root.list(below)
  files = root.read_files(below, entries, is_source)
  if not import_path.is_empty() and not files.is_empty() {
    packages.push(SourcePackage { id: import_path, import_path, is_own: false, files })
  }

  for entry in entries {
    if entry.stat.kind == :folder {
      add_vendored_packages(root, join(import_path, entry.name), edit packages)
    }
  }
}

// Visits the folders that `go build ./...` would.
fn add_own_packages(root: Root, below: Str, edit packages: List<SourcePackage>) {
  entries = root.list(below)
  if not below.is_empty() and entries.any(entry => entry.name == "go.mod") { return }

  files = root.read_files(below, entries, is_source)
  import_path = join(root.prefix, below)
  if not files.is_empty() {
    packages.push(SourcePackage {
      id: join(".", below),
      import_path: if import_path.is_empty() { "." } else { import_path },
      is_own: true,
      files,
      module_path: root.go_mod?.path else "",
      go_version: root.go_mod?.go_version else "",
      assembly: root.read_files(below, entries, is_assembly),
    })
  }

  // A folder called vendor can be a package, but those below it are other people's.
  if below.split('/').last() == "vendor" { return }

  for entry in entries {
    is_ignored = is_hidden(entry.name) or entry.name == "testdata"
    if entry.stat.kind == :folder and not is_ignored {
      add_own_packages(root, join(below, entry.name), edit packages)
    }
  }
}

// Returns the library's packages as they're built for a target, and then all that they import.
// An import that can't be found is left for the type checker to report. A package whose id is in
// `without_callers` only counts as an import, and is exempt.
pub fn Library.gather(
  self,
  import_roots: [Root],
  target: Target,
  without_callers: Set<Text> = Set(),
) -> List<SourcePackage> {
  var gathered = List<SourcePackage>(), imports = Set<Text>(), seen = Set<Text>()
  seen.add("unsafe")
  for package in @packages {
    if without_callers.has(package.id) { continue }

    build = build_own(package, target) else continue
    seen.add(package.import_path)
    imports.add_all(build.imports)
    gathered.push(build.package)
  }

  while not imports.is_empty() {
    for import_path in replace(edit imports, Set()) {
      if seen.has(import_path) { continue }

      seen.add(import_path)
      build = @build_import(import_roots, import_path, target) else continue
      imports.add_all(build.imports)
      gathered.push(build.package)
    }
  }

  gathered
}

fn Library.build_import(self, import_roots: [Root], import_path: Str, target: Target) -> Build? {
  if @packages.first_where(package => package.import_path == import_path) is some(own) {
    return @build_own_import(own, target)
  }

  var build = build_foreign(@find(import_roots, import_path), target)
  if build.package.is_standard {
    build.imports = Set.of(build.imports.map(path => @path_for_standard(import_roots, path)))
  }

  build
}

// This is for a package of the library's that wasn't gathered for its own sake. So either it has no
// callers, or the target builds none of it. Returns none for the latter, unless it's gone.
fn Library.build_own_import(self, own: SourcePackage, target: Target) -> Build? {
  var build = build_own(own, target) else {
    is_gone = not is_package(own) and @own_folder(own.import_path) is not none
    if not is_gone { return none }

    return Build { package: SourcePackage { ..own, is_own: false, files: [], supply: :gone } }
  }

  build.package.is_exempt = true
  build
}

// Returns the path under which to gather one of the standard library's imports. It takes its own
// vendored copy wherever `find` could give it a module's, or say that the package is gone.
fn Library.path_for_standard(self, import_roots: [Root], import_path: Str) -> Text {
  is_vendored = (@uses_caches() or @lacks(import_path))
    and vendoring_root(import_roots, import_path) is not none
  if is_vendored { "vendor/{import_path}" } else { import_path }
}

// Returns a package that isn't the library's own, with its files for every target.
pub fn Library.find(self, import_roots: [Root], import_path: Str) -> SourcePackage {
  // No other copy stands in for a required module, even if that's missing.
  claim if succeeds
      and @requirements is :from_caches(_, by_path)
      and owner(by_path, import_path) is some(module) {
    find_import never called
      and result.module == module
      and any find_in_module(_, wanted, _) returned files {
        wanted == module
          and (result.supply == :module_missing) == (files is none)
          and result.files == (files else [])
      }
  }

  unfound = SourcePackage {
    id: import_path,
    import_path,
    is_own: false,
    files: [],
    supply: :unsupplied,
  }

  if @requirements is :from_caches(caches, by_path)
      and owner(by_path, import_path) is some(module) {
    files = find_in_module(caches, module, import_path)
      else return SourcePackage { ..unfound, module, supply: :module_missing }

    supply: Supply = if files.is_empty() { :no_files } else { :supplied }
    return SourcePackage { ..unfound, module, files, supply }
  }

  if @lacks(import_path) { return SourcePackage { ..unfound, supply: :gone } }

  (root, below, files) =
    find_import(@roots_for(import_roots, import_path), import_path) else return unfound

  // The standard library's vendored copies go by their folders, to tell them from a module's.
  is_standard = root.is_standard()
  id = if is_standard and @uses_caches() { below } else { import_path }
  SourcePackage { ..unfound, id, files, is_standard, supply: :supplied }
}

// Returns whether only the library itself could supply the import, and it doesn't. Go can import a
// folder such as _x or testdata, though `go build ./...` skips it.
fn Library.lacks(self, import_path: Str) -> Bool {
  names = @own_folder(import_path) else return false
  var below = "", entries = @root.list("")
  for at, name in names {
    is_folder = entries.any(entry => entry.name == name and entry.stat.kind == :folder)
    if not is_folder or names[..at].has("vendor") { return true }

    below = join(below, name)
    entries = @root.list(below)
    if entries.any(entry => entry.name == "go.mod") { return true }
  }

  not entries.any(entry => entry.stat.kind != :folder and is_source(entry.name))
}

// Returns the way to an import's folder, if it's in the library's module and in no required one.
fn Library.own_folder(self, import_path: Str) -> List<Text>? {
  if @root.prefix.is_empty() or @requirements.could_hold(import_path) { return none }

  way_to(import_path, @root.prefix)
}

fn Requirements.could_hold(self, import_path: Str) -> Bool {
  match self {
    :from_caches(_, by_path) => owner(by_path, import_path) is not none
    :paths_only(paths) => paths.any(path => way_to(import_path, path) is not none)
  }
}

fn way_to(import_path: Str, module_path: Str) -> List<Text>? {
  if import_path == module_path { return [] }
  (try import_path.strip_prefix("{module_path}/")).split('/').map(name => Text(name))
}

fn Library.roots_for(self, import_roots: [Root], import_path: Str) -> List<Root> {
  if import_path.strip_prefix("vendor/") is some(path)
      and vendoring_root(import_roots, path) is some(standard) {
    return [standard]
  }

  [@root] + import_roots
}

// Returns the standard library, if it has its own copy of the package.
fn vendoring_root(import_roots: [Root], import_path: Str) -> read Root? {
  import_roots.first_where(root => root.is_standard() and root.has_folder("vendor/{import_path}"))
}

fn Root.is_standard(self) -> Bool { @go_mod?.path == "std" }

// The first cache that has the module wins, even if the package isn't in it. Returns none if no
// cache has the module.
fn find_in_module(caches: [Root], module: Requirement, import_path: Str) -> List<File>? {
  folder = cache_folder(module)
  cache = try caches.first_where(each => each.has_folder(folder))
  cache.read_package(folder + import_path.trim_prefix(module.path))
}

// Each root is tried in turn, and then its vendor folder. Also returns where the files were.
fn find_import(roots: [Root], import_path: Str) -> (Root, Text, List<File>)? {
  for root in roots {
    for below in root.places_for(import_path) {
      files = root.read_package(below)
      if not files.is_empty() { return (root, below, files) }
    }
  }

  none
}

fn Root.has_folder(self, below: Str) -> Bool {
  @folder.inside(below) is some(path) and io.stat(path)?.kind == :folder
}

fn Root.read_package(self, below: Str) -> List<File> {
  // An import path is data, and mustn't lead out of the folder.
  if @folder.inside(below) is none and not below.is_empty() { return [] }

  entries = @list(below) catch io.Error { reason: :missing | :not_folder, .. } { [] }
  @read_files(below, entries, is_source)
}

fn Root.places_for(self, import_path: Str) -> List<Text> {
  if import_path.is_empty() { return [] }

  vendored = "vendor/{import_path}"
  if @prefix.is_empty() { return [import_path, vendored] }
  if import_path == @prefix { return ["", vendored] }
  if import_path.strip_prefix("{@prefix}/") is some(below) { [below, vendored] } else { [vendored] }
}

fn Root.path(self, below: Str) -> Path {
  if below.is_empty() { return @folder }
  @folder.inside(below) else panic("`below` comes from a listing, or has been checked")
}

fn Root.list(self, below: Str) -> List<io.Entry> { io.list(@path(below)) }

fn Root.read_files(
  self,
  below: Str,
  entries: [io.Entry],
  is_wanted: fn(Str) -> Bool,
) -> List<File> {
  entries.filter(entry => entry.stat.kind != :folder and is_wanted(entry.name)).map(entry => {
    name = join(below, entry.name)
    File { path: "{@label}/{name}", source: io.read(@path(name)) }
  })
}

fn is_source(name: Str) -> Bool {
  name.ends_with(".go") and not name.ends_with("_test.go") and not is_hidden(name)
}

fn is_assembly(name: Str) -> Bool {
  (name.ends_with(".s") or name.ends_with(".syso")) and not is_hidden(name)
}

fn is_hidden(name: Str) -> Bool { name.starts_with(".") or name.starts_with("_") }

fn join(first: Str, second: Str) -> Text {
  if first.is_empty() or second.is_empty() { "{first}{second}" } else { "{first}/{second}" }
}
