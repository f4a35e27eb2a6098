// Runs the real main on a simulated disk, and builds the files to put there.
import server/scenarios { CommandResult, run_command }
import ../main

// Each file is a path and its text. Lists from the builders below are joined with +.
pub type Files = List<(Text, Text)>

pub fn run(arguments: Str, files: Files) -> CommandResult {
  var on_disk = List<(Str, [u8])>(), result = CommandResult {}
  for (path, source) in files { on_disk.push((path, source)) }
  scenarios.run(main.main, autostart: false, files: on_disk, () => result = run_command(arguments))
  result
}

// Returns the exit code, and the first line of each finding.
pub fn summary(result: CommandResult) -> (Int, List<Text>) {
  expect result.stderr == ""
  headlines = result.stdout.lines().filter(line => line.starts_with("  ") and line[2] != ' ')
  (Int(result.exit_code), headlines.map(line => Text(line.trim())))
}

// Returns the exit code, and the targets that the report lists.
pub fn outcome(result: CommandResult) -> (Int, Text) {
  rest = result.stdout.cut_text("Judged for ").1 else panic("there's no report")
  (Int(result.exit_code), rest.cut('\n').0)
}

// Puts the files in old/ and in new/.
pub fn in_both(files: Files) -> Files {
  files.flat_map(((path, source)) => [("old/{path}", source), ("new/{path}", source)])
}

// Puts the files in old/ and in new/, where one piece of their text is replaced.
pub fn edited(files: Files, was: Str, now: Str) -> Files {
  files.flat_map(((path, source)) => {
    [("old/{path}", source), ("new/{path}", source.replace(was, now))]
  })
}

// Gives each version a go.mod, with these requirements.
pub fn requiring(was: Str, now: Str) -> Files {
  [("old/go.mod", go_mod_with(was)), ("new/go.mod", go_mod_with(now))]
}

// Gives each version a go.mod that requires nothing.
pub const go_mods: Files = in_both([("go.mod", go_mod_with(""))])

// A requirement's first line is the fifth.
pub fn go_mod_with(requirements: Str) -> Text {
  "module example.com/lib\n\ngo 1.24\n\n{requirements}\n"
}

// Returns a file of package lib that has a //go:build line. Its code is on the third line.
pub fn behind(constraint: Str, code: Str) -> Text {
  "//go:build {constraint}\n\npackage lib; {code}"
}

// Returns a file whose declarations are on lines 3, 5 and so on.
pub fn declaring(package: Str, declarations: [Text]) -> Text {
  "package {package}\n\n{declarations.join("\n\n")}\n"
}
