// Judges a whole release: its module, and then its packages.
import ./findings { Finding }
import ./golang { Target }
import ./judge { judge }
import ./sources { Library, Root }

pub fn judge_release(before: Library, after: Library, import_roots: [Root]) -> List<Finding> {
  target = Target { system: "linux", architecture: "amd64" }
  module_findings(before.root, after.root) + judge(
    before.gather(import_roots, target),
    after.gather(import_roots, target),
    target.architecture,
  )
}

fn module_findings(before: Root, after: Root) -> List<Finding> {
  was = before.go_mod else return []
  now = after.go_mod else return []
  if was.path == now.path { return [] }

  [
    Finding {
      ruling: :breaking(:module_moved),
      subject: was.path,
      position: after.module_position(),
      details: ["now: {now.path}"],
    },
  ]
}
