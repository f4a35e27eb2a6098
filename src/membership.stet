// Says which of the Go files in a library's folders are part of the library.
import ./golang { File, Go, SourcePackage, Target, is_built }
import ./tags { switching_targets }
import ./targets { known }

pub fn is_in_library(file: File) -> Bool { not is_documentation(file) and not is_script(file) }

// A folder whose files are all scripts or documentation is no package at all.
pub fn is_package(package: SourcePackage) -> Bool { package.files.any(file => is_in_library(file)) }

fn is_documentation(file: File) -> Bool { Go.read_header(file, known[0]).is_documentation }

// A file that's marked `//go:build ignore` is never part of its package.
fn is_script(file: File) -> Bool {
  known.any(target => is_built(file, Target { ..target, tags: ["ignore"] }))
    and not can_be_built(file)
}

// That's by a known target, with any tags that a plan would try for the file.
pub fn can_be_built(file: File) -> Bool {
  (known + switching_targets(file, known)).any(target => is_built(file, target))
}
