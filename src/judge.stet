// Takes two versions from source text to findings.
import ./api { Api }
import ./compare
import ./findings { Finding }
import ./golang { Go, SourcePackage }
import ./positions
import ./version { Version }

pub fn judge(before: [SourcePackage], after: [SourcePackage], architecture: Str) -> List<Finding> {
  old_api = Go.describe(before, architecture)
  new_api = Go.describe(after, architecture)
  judge_described(old_api, before, new_api, after)
}

fn judge_described(
  take old_api: Api,
  before: [SourcePackage],
  take new_api: Api,
  after: [SourcePackage],
) -> List<Finding> {
  // An error in either version is never passed over.
  claim if not old_api.errors.is_empty() or not new_api.errors.is_empty() {
    any finding in result { finding.ruling is :undecided(_) }
  }

  errors = check_errors(old_api, "the old version") + check_errors(new_api, "the new version")

  // Nothing is ruled on the strength of a description that the source contradicts.
  unconfirmed = positions.confirm(old_api, before) + positions.confirm(new_api, after)
  if not unconfirmed.is_empty() { return errors + unconfirmed }

  errors + compare.compare(Version(old_api), Version(new_api))
}

fn check_errors(api: Api, subject: Str) -> List<Finding> {
  api.errors.map(error => Finding {
    ruling: :undecided(:check_error),
    subject,
    position: error.position,
    details: error.message.lines().map(line => Text(line.trim())),
  })
}
