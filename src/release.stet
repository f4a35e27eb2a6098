// Judges a whole release: its module, and then its packages for each target.
import ./findings { Finding }
import ./golang { Target }
import ./judge { judge }
import ./sources { Library, Root }
import ./targets

pub data Judgment { findings: List<Finding>, targets: List<Text> }

// If no targets are `requested`, they're chosen to cover what changed.
pub fn judge_release(
  before: Library,
  after: Library,
  import_roots: [Root],
  requested: [Target],
) -> Judgment {
  changed = targets.changed_files(before, after)
  chosen = if requested.is_empty() {
    targets.choose(before, after, changed)
  } else {
    copy requested
  }

  by_target = Map.of(chosen, target => {
    was = before.gather(import_roots, target)
    now = after.gather(import_roots, target)
    (targets.name(target), judge(was, now, target.architecture))
  })

  unseen = targets.unbuilt(changed, chosen).map(file => Finding {
    ruling: :undecided(:not_built),
    subject: file.path,
    position: none,
    details: ["Name a target that builds it, as in --target linux/amd64,TAG."],
  })

  Judgment {
    findings: module_findings(before.root, after.root) + combine(by_target) + unseen,
    targets: by_target.keys(),
  }
}

// Lists each finding once, and says so if it's only for some targets.
fn combine(by_target: Map<Text, List<Finding>>) -> List<Finding> {
  var found_on = Map<Finding, List<Text>>()
  for target, findings in by_target {
    for finding in findings { found_on.get_or_insert(finding, []).push_unique(target) }
  }

  var combined = List<Finding>()
  for finding, names in found_on {
    if names.size == by_target.size {
      combined.push(finding)
    } else if finding.ruling != :undecided(:nothing_to_compare) {
      // A library may be meant for just one system, and be empty on the others.
      combined.push(Finding {
        ..finding,
        details: finding.details + ["Only for {names.join(" and ")}."],
      })
    }
  }

  combined
}

fn module_findings(before: Root, after: Root) -> List<Finding> {
  was = before.go_mod else return []
  now = after.go_mod else return []
  if was.path == now.path { return [] }

  [
    Finding {
      ruling: :breaking(:module_moved),
      subject: was.path,
      position: after.module_position(),
      details: ["now: {now.path}"],
    },
  ]
}
