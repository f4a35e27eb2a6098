// Says which of the library's packages the --skip folders cover.
import ./golang { SourcePackage }
import ./membership { is_package }
import ./sources { Library }

pub table Fault | text: LogLine {
  is_top        | "is the library's top"
  covers_none   | "covers no package in either version"
}

pub data BadSkip { given: Text, fault: Fault }

// Returns each folder once, in order.
pub fn folders(given: [Text]) -> List<Text> {
  claim every text in given { result.has(tidy(text)) }
  claim every folder in result {
    any text in given { tidy(text) == folder }
  }

  Set.of(given.map(text => Text(tidy(text)))).keys().sorted()
}

fn tidy(given: Str) -> Str {
  var folder = given
  while folder.strip_prefix("./") is some(rest) { folder = rest }
  while folder.strip_suffix("/") is some(rest) { folder = rest }
  folder
}

// `id` is one of the library's own packages, such as ./exp/fast.
fn covers(folder: Str, id: Str) -> Bool {
  claim result == is_within(id, folder)

  "{id}/".starts_with("./{folder}/")
}

spec fn is_within(id: Str, folder: Str) -> Bool {
  id == "./{folder}" or id.starts_with("./{folder}/")
}

pub fn mark(take library: Library, skipped: [Text]) -> Library {
  // Just the packages in those folders lose their promise, and nothing else changes.
  claim identical(result, Library { ..old library, packages: result.packages })
  claim result.packages.size == (old library).packages.size
  claim every at in 0..result.packages.size {
    result.packages[at] == SourcePackage {
      ..(old library).packages[at],
      is_exempt: skipped.any(folder => is_within((old library).packages[at].id, folder)),
    }
  }

  for edit package in library.packages {
    package.is_exempt = skipped.any(folder => covers(folder, package.id))
  }

  library
}

// Fails at the first folder that's likely to be a typo.
pub fn check(given: [Text], before: Library, after: Library) {
  for text in given {
    folder = tidy(text)
    if folder is "" | "." { fail BadSkip { given: text, fault: :is_top } }
    if not has_package(before, folder) and not has_package(after, folder) {
      fail BadSkip { given: text, fault: :covers_none }
    }
  }
}

fn has_package(library: Library, folder: Str) -> Bool {
  library.packages.any(package => covers(folder, package.id) and is_package(package))
}

expect folders(["x/b/", "./exp", "exp//", "././x-a", "Z", "exp/fast", ".x"])
  == [".x", "Z", "exp", "exp/fast", "x-a", "x/b"]

expect ["./exp", "./exp/fast"].all(id => covers("exp", id))
expect not [".", "./ex", "./expr", "./x/exp"].any(id => covers("exp", id))
