// Puts the findings in order, reaches a verdict, and writes the report.
import printf
import ./api { Position }
import ./findings { Finding, Ruling, account }
import ./modules { Bump }

pub table Verdict | exit_code: u8 | text: Str {
  all_clear       | 0             | "ALL CLEAR: this release won't break callers."
  breaking        | 1             | "BREAKING: this release will break callers."
  undecided       | 3             | "UNDECIDED: this release may break callers."
}

claim every verdict: Verdict { (verdict.exit_code == 0) == (verdict == :all_clear) }

const headings: List<Text> = ["Breaking changes", "Undecided", "Compatible changes"]

pub fn verdict(findings: [Finding]) -> Verdict {
  claim (result == :all_clear) == every finding in findings { finding.ruling is :compatible(_) }
  claim (result == :breaking) == any finding in findings { finding.ruling is :breaking(_) }

  if findings.any(finding => finding.ruling is :breaking(_)) { return :breaking }
  if findings.any(finding => finding.ruling is :undecided(_)) { :undecided } else { :all_clear }
}

// Returns the position in `headings`.
table section(ruling: Ruling) -> Int {
  :breaking(_)   => 0
  :undecided(_)  => 1
  :compatible(_) => 2
}

// A missing module may explain the other undecided findings, so it leads them. Otherwise findings
// of one sort stay in the order that they were found.
fn breaking_first(findings: [Finding]) -> List<Finding> {
  claim is_permutation(result, findings)
  claim every later in 0..result.size {
    every earlier in 0..later {
      if result[later].ruling is :breaking(_) { result[earlier].ruling is :breaking(_) }
    }
  }

  claim every later in 0..result.size {
    every earlier in 0..later {
      if result[later].ruling == :undecided(:module_missing) {
        result[earlier].ruling is :breaking(_) | :undecided(:module_missing)
      }
    }
  }

  findings.sorted_by(
    finding => (section(finding.ruling), finding.ruling != :undecided(:module_missing))
  )
}

pub fn write(
  findings: [Finding],
  targets: [Text],
  bumps: [Bump] = [],
  skipped: [Text] = [],
) -> Text {
  // Whatever the findings are, it says which folders were skipped.
  claim if not skipped.is_empty() {
    result.contains(printf.replace_control_chars("Skipped {skipped.join(" ")}") + "\n")
  }

  var lines = List<Text>()
  ordered = breaking_first(findings)
  for group in ordered.chunks_by(finding => section(finding.ruling)) {
    lines.push("{headings[section(group[0].ruling)]} ({group.size})")
    for finding in group { lines.append(finding_lines(finding)) }
    lines.push("")
  }

  if findings.is_empty() {
    nothing: Str = if skipped.is_empty() {
      "Nothing"
    } else {
      "Outside the skipped packages, nothing"
    }

    lines.push("{nothing} that's exported has changed.")
  }

  for bump in bumps {
    lines.push("Requires {bump.path} {bump.now} (was {bump.was})")
  }

  if not skipped.is_empty() { lines.push("Skipped {skipped.join(" ")}") }
  lines.push("Judged for {targets.join(" ")}")
  lines.push(verdict(findings).text)

  // File names and error messages come from the source, and mustn't be able to forge a line.
  lines.map(line => printf.replace_control_chars(line) + "\n").join("")
}

fn finding_lines(finding: Finding) -> List<Text> {
  var lines: List<Text> = [
    "  {location(finding.position)}{finding.subject}: {finding.ruling.headline()}",
  ]

  for detail in finding.details { lines.push("      {detail}") }
  if finding.ruling is :breaking(breakage) { lines.push("      {account(breakage)}") }
  if finding.example is some(example) { lines.push("      For example: {example}") }
  lines
}

fn location(position: Position?) -> Text {
  at = position else return ""
  "{at.file}:{at.line}:{at.column}: "
}
