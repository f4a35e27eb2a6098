// willbreak [--imports FOLDER]... OLD NEW
//
// Exits with 0 for an all-clear, 1 if callers break, 3 if that's undecided, and 2 if it can't run.
import cli
import io
import ./findings { Finding }
import ./release { judge_release }
import ./report
import ./sources { NoModulePath, open_root, read_library }

// Compares two versions of a Go library, and says which exported changes break callers.
data Options {
  before: cli.File,         // the folder with the old version
  after: cli.File,          // the folder with the new version
  imports: List<cli.File>,  // a folder of packages that it imports, such as Go's own src folder
}

Options is cli.Cli {
  before as "OLD", after as "NEW", imports as "-I --imports FOLDER"
}

const trouble: u8 = 2

fn find(options: Options) -> List<Finding> {
  before = read_library(open_root(options.before.path(), options.before.text()))
  after = read_library(open_root(options.after.path(), options.after.text()))
  import_roots = options.imports.map(folder => open_root(folder.path(), folder.text()))
  judge_release(before, after, import_roots)
}

// Prints the report, and returns the exit code.
fn conclude(findings: [Finding]) -> u8 {
  claim if result == 0 {
    every finding in findings { finding.ruling is :compatible(_) }
  }

  io.write_stdout(report.write(findings)) catch e {
    return io.report(trouble, "willbreak: the report was lost: {e}")
  }

  report.verdict(findings).exit_code
}

fn main() -> u8 {
  options = cli.read<Options>("willbreak") catch e { return cli.report(e) }
  findings = find(options) catch e {
    return match e {
      io.Error(error) => io.report(trouble, "willbreak: {error}")
      NoModulePath(go_mod) => io.report(trouble, "willbreak: {go_mod.file} has no module path")
    }
  }

  conclude(findings)
}
