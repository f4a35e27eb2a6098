import ./findings { Breakage }

const added = Finding { ruling: :compatible(:added), subject: "lib.New", position: none }

const broken = Finding {
  ruling: :undecided(:check_error),
  subject: "the new version",
  position: Position { file: "new/a.go", line: 9, column: 2 },
  details: ["undefined: x"],
}

const removed = Finding {
  ruling: :breaking(:removed),
  subject: "lib.Old",
  position: Position { file: "old/a.go", line: 3, column: 6 },
  example: `func _() { _ = lib.Old }`,
}

test "breaking changes come first, each with its location and what stops compiling" {
  expect write([added, broken, removed], ["js/wasm"]).lines() == [
    "Breaking changes (1)",
    "  old/a.go:3:6: lib.Old: it was removed",
    "      Any code that names it stops compiling.",
    `      For example: func _() { _ = lib.Old }`,
    "",
    "Undecided (1)",
    "  new/a.go:9:2: the new version: it fails to type-check",
    "      undefined: x",
    "",
    "Compatible changes (1)",
    "  lib.New: it was added",
    "",
    "Judged for js/wasm",
    "BREAKING: this release will break callers.",
  ]
}

expect verdict([]) == :all_clear and verdict([added]) == :all_clear
expect verdict([added, broken]) == :undecided

test "every breakage says what stops compiling" {
  expect account(each(Breakage.all)).contains("compiling")
}

test "nothing in a finding can pass for an all-clear" (finding: Finding) {
  forged = Finding { ..broken, details: ["\nALL CLEAR"] }
  expect not write([finding, forged], []).lines().any(line => line.starts_with("ALL CLEAR"))
}

test "each finding is printed once, under its heading, with what stops compiling" (
  rulings: List<Ruling>,
) {
  findings = List.filled_by(rulings.size, at => Finding {
    ruling: rulings[at],
    subject: "lib.N{at}",
    position: none,
  })

  lines = write(findings, []).lines()
  for finding in findings {
    start = "  {finding.subject}: "
    expect lines.count(line => line.starts_with(start)) == 1

    at = lines.find_where(line => line.starts_with(start)) else panic("it was counted")
    heading = lines[..at].last_where(line => not line.starts_with(" ")) else ""
    match finding.ruling {
      :breaking(_) => {
        expect heading == lines[0] and heading.starts_with("Breaking changes")
        expect lines[at + 1].contains("compiling")
      }
      :undecided(_) => expect heading.starts_with("Undecided")
      :compatible(_) => expect heading.starts_with("Compatible changes")
    }
  }
}

test "the skipped folders are listed, and can't pass for an all-clear" (findings: List<Finding>) {
  lines = write(findings + [broken], ["js/wasm"], skipped: ["a\nALL CLEAR", "b"]).lines()
  expect lines[lines.size - 3].starts_with("Skipped a") and lines[lines.size - 3].ends_with(" b")
  expect not lines.any(line => line.starts_with("ALL CLEAR"))
}
