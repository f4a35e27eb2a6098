// Judges a pair of fixtures, and has Go's type checker try the examples in the findings.
import ./findings { Finding }
import ./fixtures { packages }
import ./golang { File, Go, SourcePackage }
import ./judge { judge }

// Returns whether `code`, in a package of its own, compiles against the library.
pub fn compiles(code: Str, library: Str) -> Bool { caller_errors(code, library).is_empty() }

// Returns the numbers of the lines of `code` that don't compile against the library.
pub fn caller_errors(code: Str, library: Str) -> List<Int> {
  supplied = packages(library)
  imports = supplied.map(package => "import \"{package.import_path}\"; ").join("")
  file = File { path: "caller.go", source: concat(["package caller; ", imports, code]) }
  caller = SourcePackage { id: "caller", import_path: "caller", is_own: true, files: [file] }
  Go.describe(supplied + [caller], "amd64").errors.filter_map(error => {
    at = try error.position
    if at.file == file.path and not error.message.contains("imported") { at.line } else { none }
  })
}

pub fn checked_findings(before: Str, after: Str) -> List<Finding> {
  found = judge(packages(before), packages(after), "amd64")
  for finding in found {
    example = finding.example else continue
    expect (example, compiles(example, before), compiles(example, after)) == (example, true, false)
  }

  found
}

// Returns a line for each finding, such as "breaking removed lib.F".
pub fn rulings(before: Str, after: Str) -> List<Text> {
  checked_findings(before, after).map(finding => match finding.ruling {
    :breaking(breakage) => "breaking {breakage.name} {finding.subject}"
    :undecided(doubt) => "undecided {doubt.name} {finding.subject}"
    :compatible(allowance) => "compatible {allowance.name} {finding.subject}"
  })
}

pub fn examples(before: Str, after: Str) -> List<Text> {
  checked_findings(before, after).filter_map(finding => finding.example)
}
