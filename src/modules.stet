// Says which required module an import belongs to, and where Go's module cache keeps that.
import ./go_mod { Requirement }

// Returns the module with the longest path that matches, by whole elements.
pub fn owner(required: Map<Text, Requirement>, import_path: Str) -> Requirement? {
  if required.get(import_path) is some(module) { return module }

  for end in reverse 0..import_path.size {
    if import_path[end] == '/' and required.get(import_path[..end]) is some(module) {
      return module
    }
  }

  none
}

// Each capital is written as ! and its small letter.
pub fn cache_folder(module: Requirement) -> Text {
  "{module.path}@{module.version}".chars
    .map(c => if c is 'A'..='Z' { "!{c.lower_ascii()}" } else { "{c}" })
    .join("")
}
