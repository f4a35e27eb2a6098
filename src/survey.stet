// Type-checks the old version on a target, to see which of its packages may have callers there.
import ./api { Health }
import ./checker
import ./golang { File, Go, Target, is_built }
import ./outline
import ./sources { Library, Root }
import ./tags { switches }
import ./version { Version }

// The sets have the ids of the library's own packages.
pub data Survey {
  public: Set<Text>,
  without_callers: Set<Text>,
  hopeless: Set<Text>,  // those that have none on any target which builds the same files
}

// A target counts as having callers if nothing fails there, even if no public package is built.
pub fn Survey.has_callers(self) -> Bool { not @rules_out_target(@without_callers) }

pub fn Survey.is_hopeless(self) -> Bool { @rules_out_target(@hopeless) }

fn Survey.rules_out_target(self, lost: Set<Text>) -> Bool {
  not lost.is_empty() and lost.has_all(@public)
}

// Returns none if the target's tags are just for tools: they switch only files that declare
// nothing, and an import of one of those fails. Otherwise a missing module, which isn't one of Go's
// errors, rules nothing out.
pub fn survey(before: Library, changed: [File], import_roots: [Root], target: Target) -> Survey? {
  claim if succeeds { checker.describe never failed _ }

  old_source = before.gather(import_roots, target)
  tools = tool_files(before, changed, target)
  import_paths = tools.flat_map(file => Go.read_header(file, target).imports)
  imported = old_source.filter(package => import_paths.has(package.import_path))
  if imported.any(package => package.supply == :module_missing) { return none }

  version = Version(checker.describe(old_source, target.architecture, "the old version"))
  packages = version.api.packages
  if version.api.errors.any(error => tools.any(file => error.position?.file == file.path))
      or imported.any(package => packages.get(package.id)?.health is not (none | some(:sound))) {
    return none
  }

  own = Set.of(packages.keys().filter(id => packages[id].is_own))
  public = own.filter(id => version.is_promised(id))
  Survey {
    without_callers: own.filter(id => not may_have_callers(packages[id].health, public.has(id))),
    hopeless: own.filter(id => packages[id].health == :lacks_own_name),
    public,
  }
}

table may_have_callers(health: Health, is_public: Bool) -> Bool {
  :sound        | _    => true
  :lacks_import | true => true
  _             | _    => false
}

// A tag whose files declare nothing, like tools.go, is there to import commands, so they wouldn't
// type-check even if those were supplied. Returns the files, if that's all that the tags switch.
fn tool_files(before: Library, changed: [File], target: Target) -> List<File> {
  if target.tags.is_empty() { return [] }

  switched = (before.packages.flat_map(package => package.files) + changed).filter(
    file => switches(target.tags, file, Target { ..target, tags: [] })
  )
  if switched.any(file => outline.sites(file.source).any((_, site) => site.role != :package)) {
    return []
  }

  switched.filter(file => is_built(file, target))
}
