// willbreak [--imports FOLDER]... [--modules FOLDER]... [--skip FOLDER]...
//           [--target OS/ARCH[,TAG]...]... OLD NEW
//
// Exits with 0 for an all-clear, 1 if callers break, 3 if that's undecided, and 2 if it can't run.
import cli
import io
import system { unquoted_line }
import ./go_mod { BadRequirement }
import ./judge
import ./release { Judgment, judge_release }
import ./report
import ./skips { BadSkip }
import ./sources { NoModulePath, open_cache, open_root, read_library }
import ./targets

// Compares two versions of a Go library, and says which exported changes break callers.
data Options {
  before: cli.File,           // the folder with the old version
  after: cli.File,            // the folder with the new version
  imports: List<cli.File>,    // a folder of packages that it imports, such as Go's own src folder
  modules: List<cli.File>,    // a module cache, which has the modules that each go.mod requires
  skips: List<Text>,          // a folder of the library, such as exp, that has no promise
  targets: List<TargetName>,  // judge for this target, such as linux/amd64 or js/wasm,purego
}

type TargetName = Text where targets.parse(it) is not none, "isn't a target, such as linux/amd64"

Options is cli.Cli {
  before as "OLD",
  after as "NEW",
  imports as "-I --imports FOLDER",
  modules as "--modules FOLDER",
  skips as "--skip FOLDER",
  targets as "--target OS/ARCH"
}

const trouble: u8 = 2

fn find(options: Options, skipped: [Text]) -> Judgment {
  caches = options.modules.map(folder => open_cache(folder.path(), folder.text()))
  before = read_library(open_root(options.before.path(), options.before.text()), caches)
  after = read_library(open_root(options.after.path(), options.after.text()), caches)
  skips.check(options.skips, before, after)
  import_roots = options.imports.map(folder => open_root(folder.path(), folder.text()))
  requested = options.targets.map(name => targets.parse(name) else panic("it's a TargetName"))
  judge_release(skips.mark(before, skipped), skips.mark(after, skipped), import_roots, requested)
}

// Prints the report, and returns the exit code.
fn conclude(judgment: Judgment, skipped: [Text]) -> u8 {
  claim if result == 0 {
    every finding in judgment.findings { finding.ruling is :compatible(_) }
  }

  claim if result != trouble {
    io.printed() == report.write(judgment.findings, judgment.targets, judgment.bumps, skipped).bytes
      and result == report.verdict(judgment.findings).exit_code
  }

  claim result != trouble or io.write_stdout failed _

  io.write_stdout(
    report.write(judgment.findings, judgment.targets, judgment.bumps, skipped)
  ) catch e {
    return io.report(trouble, "willbreak: the report was lost: {e}")
  }

  report.verdict(judgment.findings).exit_code
}

fn main() -> u8 {
  // Unless it only printed its help, it exits with 0 only after judging the release, and only if
  // nothing that was found, for any target, is breaking or undecided.
  claim result != 0 or judge_release returned _ or cli.read<Options> failed _
  claim if result == 0 {
    every judge_release returned judgment {
      every finding in judgment.findings { finding.ruling is :compatible(_) }
    }
  }

  claim if result == 0 {
    every judge.judge returned found {
      every finding in found {
        finding.ruling is :compatible(_) | :undecided(:nothing_to_compare)
      }
    }
  }

  // The folders that the report lists are the ones that were skipped.
  claim before conclude(_, listed) {
    every skips.mark(_, folders) returned _ { folders == listed }
  }

  options = cli.read<Options>("willbreak") catch e { return cli.report(e) }
  skipped = skips.folders(options.skips)
  judgment = find(options, skipped) catch e {
    return match e {
      io.Error(error) => io.report(trouble, "willbreak: {error}")
      NoModulePath(go_mod) => io.report(trouble, "willbreak: {go_mod.file} has no module path")
      BadRequirement(bad) =>
        io.report(trouble, "willbreak: {bad.file}:{bad.line}: {bad.fault.text}")
      BadSkip(bad) =>
        io.report(trouble, "willbreak: --skip '{unquoted_line(bad.given)}' {bad.fault.text}")
    }
  }

  conclude(judgment, skipped)
}
