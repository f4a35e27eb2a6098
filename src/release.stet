// Judges a whole release: its module, and then its packages for each target.
import ./changes { changes_in_library, unbuilt }
import ./checker { NoAnswer }
import ./findings { Finding, includes }
import ./go_mod { Requirement }
import ./golang { File, Target }
import ./judge { judge }
import ./membership { can_be_built }
import ./modules { Bump }
import ./plan { Plan, choose }
import ./sources { Library, Root }
import ./targets

pub data Judgment { findings: List<Finding>, targets: List<Text>, bumps: List<Bump> }

// If no targets are `requested`, they're chosen to cover what changed.
pub fn judge_release(
  before: Library,
  after: Library,
  import_roots: [Root],
  requested: [Target],
) -> Judgment {
  // No target is skipped while Go answers.
  claim if succeeds and not (checker.describe failed _) {
    if requested.is_empty() {
      (any choose returned plan { Plan.admit.calls.size == plan.targets.size })
        and judge.judge.calls.size
          == Plan.admit.calls.count(call => call.result is some(:judged(_)))
    } else {
      judge.judge.calls.size == requested.size
    }
  }

  // Once it doesn't, it's asked for no more, and there's no all-clear.
  claim before checker.describe(_, _, _) { not (checker.describe failed _) }
  claim if succeeds and checker.describe failed _ {
    any finding in result.findings { finding.ruling == :undecided(:no_answer) }
  }

  // Nothing that's found is lost.
  claim if succeeds {
    every judge returned found {
      every finding in found { is_carried(finding, result.findings) }
    }
  }

  // It's the old version that's compared with the new, both as they're built for one target. Only
  // what the plan says is left out, and that's nothing if the target was requested.
  claim before judge(old_source, new_source, architecture) {
    any Library.gather(first, _, target, without_callers) returned old_files {
      identical(first, before)
        and old_files == old_source
        and target.architecture == architecture
        and (requested.is_empty() or without_callers.is_empty())
        and (any Plan.admit(_, admitted, _, _, _) returned answer {
          admitted == target and answer == :judged(without_callers)
        })
        and any Library.gather(second, _, same, also_without) returned new_files {
          identical(second, after)
            and new_files == new_source
            and same == target
            and also_without == without_callers
        }
    }
  }

  claim if succeeds {
    includes(result.findings, module_findings(before.root, after.root))
  }

  claim if succeeds {
    any unbuilt returned files {
      every file in files {
        any finding in result.findings {
          finding.ruling == :undecided(:not_built) and finding.subject == file.path
        }
      }
    }
  }

  changes = changes_in_library(before, after)
  var plan = if requested.is_empty() {
    choose(before, after, import_roots, changes)
  } else {
    Plan.of(requested)
  }

  // This asks Go too, so it comes first. A check that's been given up on could crash Go at any
  // time.
  unseen = unbuilt_findings(unbuilt(changes, plan.needed))

  var by_target = Map<Text, Set<Finding>>()
  var old_modules = Set<Requirement>(), new_modules = Set<Requirement>()
  considered = copy plan.targets
  for at, target in considered {
    invariant not (checker.describe failed _)
    invariant Plan.admit.calls.size == at
    invariant judge.judge.calls.size
      == Plan.admit.calls.count(call => call.result is some(:judged(_)))
    invariant if not requested.is_empty() {
      plan.needed == requested and judge.judge.calls.size == at
    }

    invariant every judge returned found {
      every finding in found { is_recorded(finding, by_target) }
    }

    found = {
      :judged(without_callers) = plan.admit(target, before, after, import_roots) else continue
      was = before.gather(import_roots, target, without_callers)
      now = after.gather(import_roots, target, without_callers)
      old_modules.extend(was.filter_map(package => package.module))
      new_modules.extend(now.filter_map(package => package.module))
      judge(was, now, target.architecture)
    } catch NoAnswer(failure) {
      record([unanswered(failure, target)], target, edit by_target)
      prove any _, findings in by_target {
        any finding in findings { finding.ruling == :undecided(:no_answer) }
      }

      break
    }

    record(found, target, edit by_target)
  }

  prove checker.describe failed _ or Plan.admit.calls.size == considered.size
  prove every judge returned found {
    every finding in found { is_recorded(finding, by_target) }
  }

  Judgment {
    findings: module_findings(before.root, after.root) + combine(by_target) + unseen,
    targets: by_target.keys(),
    bumps: modules.bumps(old_modules, new_modules),
  }
}

spec fn is_recorded(finding: Finding, by_target: Map<Text, Set<Finding>>) -> Bool {
  any _, findings in by_target { findings.has(finding) }
}

fn record(found: [Finding], target: Target, edit by_target: Map<Text, Set<Finding>>) {
  claim every finding in found { is_recorded(finding, by_target) }
  claim every finding: Finding {
    if is_recorded(finding, old by_target) { is_recorded(finding, by_target) }
  }

  by_target.get_or_insert(targets.name(target), Set()).extend(found)
}

fn unanswered(failure: NoAnswer, target: Target) -> Finding {
  Finding {
    ruling: :undecided(:no_answer),
    subject: "{failure.version} for {targets.name(target)}",
    position: none,
    details: ["{failure.cause.text}, so no more targets were tried."],
  }
}

fn unbuilt_findings(files: [File]) -> List<Finding> {
  claim every file in files {
    any finding in result {
      finding.ruling == :undecided(:not_built) and finding.subject == file.path
    }
  }

  var found = List<Finding>()
  for file in files {
    advice: Text = if can_be_built(file) {
      "Name a target that builds it, as in --target linux/amd64,TAG."
    } else {
      "No target builds it, so check it by hand."
    }

    found.push(Finding {
      ruling: :undecided(:not_built),
      subject: file.path,
      position: none,
      details: [advice],
    })
  }

  found
}

// The details may have changed, to say which targets it holds for.
spec fn is_carried(finding: Finding, found: [Finding]) -> Bool {
  finding.ruling == :undecided(:nothing_to_compare)
    or any kept in found { is_same_change(kept, finding) }
}

spec fn is_same_change(a: Finding, b: Finding) -> Bool {
  a.ruling == b.ruling and a.subject == b.subject and a.position == b.position
}

// Lists each finding once, and says so if it's only for some targets.
fn combine(by_target: Map<Text, Set<Finding>>) -> List<Finding> {
  // What's breaking or undecided for one target is so for the release.
  claim every _, findings in by_target {
    every finding in findings { is_carried(finding, result) }
  }

  // So a library that's empty on every target is undecided.
  claim every _, findings in by_target {
    every finding in findings {
      if every _, others in by_target { others.has(finding) } { result.has(finding) }
    }
  }

  var distinct = Set<Finding>()
  for _, findings in by_target {
    invariant every name, each in by_target {
      _rest.has(name) or every finding in each { distinct.has(finding) }
    }

    distinct.add_all(findings)
  }

  distinct.keys().filter_map(finding => with_targets(finding, by_target))
}

fn with_targets(finding: Finding, by_target: Map<Text, Set<Finding>>) -> Finding? {
  claim finding.ruling == :undecided(:nothing_to_compare)
    or result is some(kept) and is_same_change(kept, finding)
  claim if every _, findings in by_target { findings.has(finding) } { result == finding }

  names = by_target.keys().filter(name => by_target[name].has(finding))
  if names.size == by_target.size { return finding }

  // A library may be meant for just one system, and be empty on the others.
  if finding.ruling == :undecided(:nothing_to_compare) { return none }

  Finding { ..finding, details: finding.details + ["Only for {names.join(" and ")}."] }
}

fn module_findings(before: Root, after: Root) -> List<Finding> {
  // It stands in the way of an all-clear just when the versions don't agree on the module's path.
  claim (before.go_mod?.path == after.go_mod?.path)
    == every finding in result { finding.ruling is :compatible(_) }

  match (before.go_mod, after.go_mod) {
    (some(was), some(now)) if was.path != now.path => [
      Finding {
        ruling: :breaking(:module_moved),
        subject: was.path,
        position: after.module_position(),
        details: ["now: {now.path}"],
      },
    ]
    (some(was), none) => [lone_module(was.path, before)]
    (none, some(now)) => [lone_module(now.path, after)]
    else => []
  }
}

fn lone_module(path: Str, root: Root) -> Finding {
  Finding {
    ruling: :undecided(:unknown_module_path),
    subject: path,
    position: root.module_position(),
    details: ["Give that version a go.mod, with the path that callers import it by."],
  }
}
