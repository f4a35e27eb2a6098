// Type-checks the old version on a target, to see which of its packages may have callers there.
import ./api { Health }
import ./checker
import ./golang { File, Go, SourcePackage, Target, is_built }
import ./outline
import ./sources { Library }
import ./tags { switches }
import ./version { Version }

// The ids of some of the old version's packages on one target. Those that are `left_out` have no
// callers there. The `hopeless` ones have none on any target that builds the same files.
pub data Survey { public: Set<Text>, left_out: Set<Text>, hopeless: Set<Text> }

// Returns none if an import of one of the `tools` fails. Otherwise a missing module, which isn't
// one of Go's errors, rules nothing out.
pub fn survey(old_source: [SourcePackage], tools: [File], target: Target) -> Survey? {
  claim if succeeds { checker.describe never failed _ }

  import_paths = tools.flat_map(file => Go.read_header(file, target).imports)
  imported = old_source.filter(package => import_paths.has(package.import_path))
  if imported.any(package => package.supply == :module_missing) { return none }

  version = Version(checker.describe(old_source, target.architecture, "the old version"))
  packages = version.api.packages
  if version.api.errors.any(error => tools.any(file => error.position?.file == file.path))
      or imported.any(package => packages.get(package.id)?.health is not (none | some(:sound))) {
    return none
  }

  own = Set.of(packages.keys().filter(id => packages[id].is_own))
  public = own.filter(id => version.is_promised(id))
  left_out = own.filter(id => not may_have_callers(packages[id].health, public.has(id)))
  Survey { public, left_out, hopeless: own.filter(id => packages[id].health == :lacks_own_name) }
}

table may_have_callers(health: Health, is_public: Bool) -> Bool {
  :sound        | _    => true
  :lacks_import | true => true
  _             | _    => false
}

// A tag whose files declare nothing, like tools.go, is there to import commands, so they wouldn't
// type-check even if those were supplied. Returns the files, if that's all that the tags switch.
pub fn tool_files(before: Library, changed: [File], target: Target) -> List<File> {
  if target.tags.is_empty() { return [] }

  switched = (before.packages.flat_map(package => package.files) + changed).filter(
    file => switches(target.tags, file, Target { ..target, tags: [] })
  )
  if switched.any(file => outline.sites(file.source).any((_, site) => site.role != :package)) {
    return []
  }

  switched.filter(file => is_built(file, target))
}
