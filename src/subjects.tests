import ./fixtures { packages }
import ./judge { judge }

// Both packages are called conn.
fn importing(path: Str, code: Str) -> Text {
  "import \"dep/{path}/conn\"; type Own int; {code}"
    + "\n-- dep/one/conn/a.go\ntype T int\n-- dep/two/conn/a.go\ntype T int"
}

fn details(was: Str, now: Str) -> List<Text> {
  judge(packages(importing("one", was)), packages(importing("two", now)), "amd64")
    .flat_map(finding => finding.details)
}

test "where was and now would read the same, their packages are written by import path" {
  (code, shown) = each(
    ("func F(Own) conn.T", "func(lib.Own) dep/X/conn.T"),
    ("var V map[string][]*conn.T", "map[string][]*dep/X/conn.T"),
    (`type S struct{ C conn.T }`, "dep/X/conn.T"),
    (`type I interface{ conn.T | bool }`, `interface{ dep/X/conn.T | bool }`),
    (`func F[P conn.T | bool]() {}`, `lib.F[P interface{ dep/X/conn.T | bool }]`),
  )

  expect details(code, code)
    == ["was: {shown.replace("X", "one")}", "now: {shown.replace("X", "two")}"]
}

test "where they differ anyway, packages keep their names" {
  expect details("var V conn.T", "var V *conn.T") == ["was: conn.T", "now: *conn.T"]
}
