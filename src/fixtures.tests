// Makes libraries for tests from short pieces of Go.
import ./api { Api, Name, Type }
import ./checker
import ./golang { File, SourcePackage }

// `source` is lib.go without its package clause. A line such as `-- sub/a.go` starts another file,
// which is given a clause too. Folders below dep/ are other people's packages, and exp/ is skipped.
// Each package has assembly, so that its functions need no bodies.
pub fn packages(source: Str) -> List<SourcePackage> {
  var by_folder = Map<Text, SourcePackage>()
  for piece in "lib.go\n{source}".split_text("\n-- ") {
    (path, body) = piece.cut('\n')
    (before, after) = path.cut_last('/')
    folder: Text = if after is none { "lib" } else { "lib/{before}" }
    is_own = not path.starts_with("dep/")
    import_path: Text = if is_own { folder } else { before }
    id: Text = if is_own { ".{folder.trim_prefix("lib")}" } else { import_path }
    clause = "package {folder.cut_last('/').1 else "lib"}; "
    file = File { path, source: concat([clause, body else ""]) }
    by_folder[id] = SourcePackage {
      id,
      import_path,
      is_own,
      files: (by_folder.get(id)?.files else []) + [file],
      assembly: [File { path: "a.s", source: [] }],
      is_exempt: path.starts_with("exp/"),
    }
  }

  by_folder.values()
}

pub fn describe(source: Str) -> Api { checker.describe(packages(source), "amd64", "the fixture") }

pub fn own(text: Str) -> Name { Name { package: ".", text } }

// Returns the type of the variable V.
pub fn type_of_v(library: Api) -> Type {
  :variable(type) = library.declarations[own("V")].meaning else panic("V isn't a variable")
  type
}
