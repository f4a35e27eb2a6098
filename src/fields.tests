import ./cases { rulings }

fn changes(was: Str, now: Str) -> List<Text> {
  inner = `type inner struct{ A int }`
  rulings("{inner}; type T struct\{ {was} }", "{inner}; type T struct\{ {now} }")
}

expect changes("A, b int", "c string; A int").is_empty()
expect changes("A, B int", "A int") == ["breaking field_removed lib.T.B"]
expect changes("A int", "A int64") == ["breaking type_changed lib.T.A"]
expect changes("A, b int", "A, B, b int") == ["compatible added lib.T.B"]
expect changes("A int", "A, b int") == ["compatible layout_changed lib.T"]
expect changes("A, B int", "B, A int") == ["compatible layout_changed lib.T"]
expect changes("A int", `A int "json"`) == ["compatible tag_changed lib.T.A"]
expect changes("inner", "A int").is_empty()
expect changes("inner", "*inner").is_empty()
expect changes("A int", "inner") == ["breaking field_promoted lib.T.A"]
expect changes("inner", "inner inner") == ["breaking field_removed lib.T.A"]
expect changes("inner", "inner; A bool") == ["breaking type_changed lib.T.A"]
expect changes("*inner", "inner") == ["breaking field_held_by_value lib.T.A"]

test "a field may be in what failed to type-check, so it isn't called removed" {
  expect changes("inner", "missing") == [
    "undecided check_error the new version",
    "undecided unknown_members lib.T",
    "undecided unknown_comparability lib.T",
  ]
}
