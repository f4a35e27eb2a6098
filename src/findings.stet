// Everything that the report can say about a change.
import ./api { Position }

pub type Ruling = breaking(Breakage) | undecided(Doubt) | compatible(Allowance)

pub data Finding {
  ruling: Ruling,
  subject: Text,        // such as store.DB.Close
  position: Position?,  // in the new version, unless the subject is only in the old one
  details: List<Text> = [],
  example: Text? = none,  // Go that compiles against the old version, and not against the new
}

pub table Breakage | headline: Str {
  removed          | "it was removed"
  package_removed  | "the package can no longer be imported"
  package_renamed  | "the package has a new name"
  module_moved     | "the module has a new path"
}

// Says what calling code stops compiling.
pub table account(breakage: Breakage) -> Str {
  :removed         => "Any code that names it stops compiling."
  :package_removed => "Any file that imports it stops compiling."
  :package_renamed => "Files that import it without giving it a name of their own stop compiling."
  :module_moved    => "Files that import it by the old path stop compiling."
}

pub table Doubt      | headline: Str {
  check_error        | "it fails to type-check"
  wrong_position     | "the source doesn't declare it where Go says"
  not_described      | "Go didn't describe it"
  nothing_to_compare | "it has no package that callers could import"
}

pub table Allowance | headline: Str {
  added             | "it was added"
}

pub fn Ruling.headline(self) -> Str {
  match self {
    :breaking(breakage) => breakage.headline
    :undecided(doubt) => doubt.headline
    :compatible(allowance) => allowance.headline
  }
}
