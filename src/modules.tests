import ./go_mod { requirements }

fn owner_path(import_path: Str) -> Text? {
  text = "require (\nx.io/a/b/c v1.0.0\nx.io/a v1.0.0\nx.io/a/v2 v2.0.0\n)"
  owner(requirements(text, "go.mod"), import_path)?.path
}

test owner_path {
  "x.io/a"         => "x.io/a"
  "x.io/a/b"       => "x.io/a"
  "x.io/a/b/c/d/e" => "x.io/a/b/c"
  "x.io/a/v2"      => "x.io/a/v2"
  "x.io/a/v22"     => "x.io/a"
  "x.io/ab"        => none
  "x.io/A"         => none
  "x.io"           => none
  ""               => none
}

test "capitals are escaped in the path and in the version" {
  required = requirements("require x.io/AZaz v1.0.0-RC1", "go.mod")
  expect cache_folder(required["x.io/AZaz"]) == "x.io/!a!zaz@v1.0.0-!r!c1"
}
