// Judges a pair of fixtures. Has Go's type checker try the examples in the findings, and looks up
// their locations in the source.
import ./api { Position }
import ./checker
import ./findings { Finding }
import ./fixtures { packages }
import ./golang { File, SourcePackage }
import ./judge { judge }

// Returns whether `code`, in a package of its own, compiles against the library.
pub fn compiles(code: Str, library: Str) -> Bool { caller_errors(code, library).is_empty() }

// Returns the numbers of the lines of `code` that don't compile against the library.
pub fn caller_errors(code: Str, library: Str) -> List<Int> {
  supplied = packages(library)
  importable = supplied.filter(package => {
    not package.import_path.contains("/internal") and not package.is_exempt
  })

  imports = importable.map(package => "import \"{package.import_path}\"; ").join("")
  file = File { path: "caller.go", source: concat(["package caller; ", imports, code]) }
  caller = SourcePackage { id: "caller", import_path: "caller", is_own: true, files: [file] }
  checker.describe(supplied + [caller], "amd64", "the caller").errors.filter_map(error => {
    at = try error.position
    if at.file == file.path and not error.message.contains("imported") { at.line } else { none }
  })
}

pub fn checked_findings(before: Str, after: Str) -> List<Finding> {
  found = judge(packages(before), packages(after), "amd64")
  for finding in found {
    expect (finding, is_well_located(finding, before, after)) == (finding, true)

    example = finding.example else continue
    expect (example, compiles(example, before), compiles(example, after)) == (example, true, false)
  }

  found
}

// Follows NOTES.md, which says which name is located, and in which version.
fn is_well_located(finding: Finding, before: Str, after: Str) -> Bool {
  if finding.ruling is :undecided(:check_error | :nothing_to_compare) { return true }

  at = finding.position else return false
  names = finding.subject.split_in(separators).list()
  has_note = finding.details.any(line => line.starts_with("In its place"))
  is_promoted = finding.details.any(line => line.starts_with("It comes by embedding"))
  is_on_owner = names.size >= 3 and is_promoted
    or names.size == 3 and names[2] == "Error" and word_at(after, at) != "Error"
  is_member = names.size == 3 and not is_on_owner
  is_gone = finding.ruling is :breaking(:removed | :package_removed)
    or is_member and finding.ruling is :breaking(:field_removed | :method_removed)
    or not is_member and has_note

  word_at(if is_gone { before } else { after }, at)
    == names[names.size - if is_on_owner { 2 } else { 1 }]
}

const separators = ascii_set("./")

fn word_at(library: Str, at: Position) -> Text? {
  files = packages(library).flat_map(package => package.files)
  text = (try files.first_where(file => file.path == at.file)).source.utf8_lossy()
  line = try text.lines().get(at.line - 1)
  rest = try line.bytes.slice(at.column - 1, line.size)
  if at.column > 1 and line[at.column - 2].is_letter() { return none }

  rest[..rest.find_where(byte => not byte.is_letter()) else rest.size].utf8_lossy()
}

// Returns a line for each finding, such as "breaking removed lib.F".
pub fn rulings(before: Str, after: Str) -> List<Text> {
  checked_findings(before, after).map(finding => match finding.ruling {
    :breaking(breakage) => "breaking {breakage.name} {finding.subject}"
    :undecided(doubt) => "undecided {doubt.name} {finding.subject}"
    :compatible(allowance) => "compatible {allowance.name} {finding.subject}"
  })
}

pub fn examples(before: Str, after: Str) -> List<Text> {
  checked_findings(before, after).filter_map(finding => finding.example)
}
