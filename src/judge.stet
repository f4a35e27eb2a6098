// Takes two versions from source text to findings.
import ./api { Api }
import ./checker
import ./compare
import ./findings { Finding, includes }
import ./golang { SourcePackage }
import ./positions
import ./promises { calls_removal_breaking, is_kept_type, keeps_promises }
import ./version { Version }

pub fn judge(before: [SourcePackage], after: [SourcePackage], architecture: Str) -> List<Finding> {
  claim succeeds or checker.describe failed _
  claim if succeeds { checker.describe never failed _ }
  claim if succeeds {
    any judge_described(old_api, old_source, new_api, new_source) returned found {
      found == result
        and old_source == before
        and new_source == after
        and (any checker.describe(source, _, _) returned api {
          source == before and api == old_api
        })
        and (any checker.describe(source, _, _) returned api { source == after and api == new_api })
    }
  }

  old_api = checker.describe(before, architecture, "the old version")
  new_api = checker.describe(after, architecture, "the new version")
  judge_described(old_api, before, new_api, after)
}

fn judge_described(
  take old_api: Api,
  before: [SourcePackage],
  take new_api: Api,
  after: [SourcePackage],
) -> List<Finding> {
  // An error in either version is never passed over.
  claim if not old_api.errors.is_empty() or not new_api.errors.is_empty() {
    any finding in result { finding.ruling is :undecided(_) }
  }

  // Nor is a missing module, though Go says nothing of it.
  claim reports_missing(result, before) and reports_missing(result, after)

  // Nor is a position that the source contradicts. If there's none, the versions are compared.
  spec old_doubts = positions.confirm(old old_api, before)
  spec new_doubts = positions.confirm(old new_api, after)
  claim includes(result, old_doubts) and includes(result, new_doubts)
  claim if old_doubts.is_empty() and new_doubts.is_empty() {
    any compare.compare(was, now) returned found {
      was.api == old old_api and now.api == old new_api and includes(result, found)
    }
  } else {
    every finding in result { finding.ruling is :undecided(_) }
  }

  // So nothing is ruled unless each declaration is spelled where Go says that it is.
  claim if any finding in result { finding.ruling is not :undecided(_) } {
    positions.are_located(before, old old_api) and positions.are_located(after, old new_api)
  }

  // The two rules hold for every exported type that both versions define.
  claim if old_doubts.is_empty() and new_doubts.is_empty() {
    every name, _ in (old old_api).declarations {
      if is_kept_type(old old_api, old new_api, name) {
        keeps_promises(result, old old_api, old new_api, name)
      }
    }
  }

  claim if old_doubts.is_empty() and new_doubts.is_empty() {
    every name, _ in (old old_api).declarations {
      calls_removal_breaking(result, old old_api, old new_api, name)
    }
  }

  errors = missing_modules(before)
    + missing_modules(after)
    + check_errors(old_api, "the old version")
    + check_errors(new_api, "the new version")

  // Nothing is ruled on the strength of a description that the source contradicts.
  unconfirmed = positions.confirm(old_api, before) + positions.confirm(new_api, after)
  if not unconfirmed.is_empty() { return errors + unconfirmed }

  errors + compare.compare(Version(old_api), Version(new_api))
}

spec fn reports_missing(found: [Finding], packages: [SourcePackage]) -> Bool {
  every package in packages {
    if package.supply == :module_missing and package.module is some(module) {
      any finding in found {
        finding.ruling == :undecided(:module_missing) and finding.position == module.position
      }
    }
  }
}

// Returns one finding for each module, however many of its packages are imported.
fn missing_modules(packages: [SourcePackage]) -> List<Finding> {
  claim reports_missing(result, packages)
  claim every finding in result { finding.ruling is :undecided(_) }

  missing = packages.filter_map(package => {
    if package.supply == :module_missing { package.module } else { none }
  })

  Set.of(missing).keys().sorted_by(module => module.position.line).map(module => Finding {
    ruling: :undecided(:module_missing),
    subject: "{module.path}@{module.version}",
    position: module.position,
    details: ["Fetch it with go mod download, or add a folder that has it with --modules."],
  })
}

fn check_errors(api: Api, subject: Str) -> List<Finding> {
  api.errors.map(error => Finding {
    ruling: :undecided(:check_error),
    subject,
    position: error.position,
    details: error.message.lines().map(line => Text(line.trim())),
  })
}
