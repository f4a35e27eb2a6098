// Says which required module an import belongs to, and where Go's module cache keeps that.
import ./go_mod { Requirement }

// The first `size` bytes of the import path are whole elements, and are a required module's path.
spec fn matches(required: Map<Text, Requirement>, import_path: Str, size: Int) -> Bool {
  0 <= size <= import_path.size
    and (size == import_path.size or import_path[size] == '/')
    and required.has(import_path[..size])
}

// Returns the module with the longest path that matches, by whole elements.
pub fn owner(required: Map<Text, Requirement>, import_path: Str) -> Requirement? {
  claim (result is none)
    == every size in 0..=import_path.size { not matches(required, import_path, size) }

  claim every size in 0..=import_path.size {
    if matches(required, import_path, size) and every longer in size + 1..=import_path.size {
      not matches(required, import_path, longer)
    } {
      result == required.get(import_path[..size])
    }
  }

  if required.get(import_path) is some(module) { return module }

  for end in reverse 0..import_path.size {
    if import_path[end] == '/' and required.get(import_path[..end]) is some(module) {
      return module
    }
  }

  none
}

// Each capital is written as ! and its small letter.
pub fn cache_folder(module: Requirement) -> Text {
  "{module.path}@{module.version}".chars
    .map(c => if c is 'A'..='Z' { "!{c.lower_ascii()}" } else { "{c}" })
    .join("")
}

// A module that's required at one version in the old go.mod, and at another in the new.
pub data Bump { path: Text, was: Text, now: Text }

// Returns the modules that both have, at different versions, sorted by path.
pub fn bumps(before: Set<Requirement>, after: Set<Requirement>) -> List<Bump> {
  old_versions = Map.of(before.keys(), module => (module.path, module.version))
  after
    .filter_map(module => {
      was = try old_versions.get(module.path)
      if was == module.version {
        none
      } else {
        Bump { path: module.path, was, now: module.version }
      }
    })
    .sorted_by(bump => bump.path[..])
}
