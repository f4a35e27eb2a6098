import ./cases { rulings }

fn ruling(was: Str, now: Str) -> Text {
  rulings("type T int; const C {was}", "type T int; const C {now}").join(", ").replace(" lib.C", "")
}

expect ruling("= 0x10", "= 1 << 4") == ""
expect ruling("complex128 = 1", "complex128 = 1.0 + 0i") == ""
expect ruling("= 1", "= 2") == "breaking value_changed"
expect ruling("= 1.0 / 3", "= 0.333333333") == "breaking value_changed"
expect ruling("= 2.5i", "= 2i") == "breaking value_changed"
expect ruling("= 1 << 200", "= 1<<200 + 1") == "breaking value_changed"
expect ruling(`= "1/2"`, `= "1/3"`) == "breaking value_changed"
expect ruling("T = 1", "T = 2") == "breaking value_changed"
expect ruling("T = 1", "int = 1") == "breaking type_changed"
expect ruling("T = 1", "= 1") == "breaking type_changed"
expect ruling("= 1", "= 1.0") == "breaking type_changed"
expect ruling("= 'a'", "= 97") == "breaking type_changed"
expect ruling("= 1", "int = 1") == "breaking became_typed"
expect ruling("int = 1", "= 1") == "breaking type_changed"
expect ruling(`string = "a"`, `= "a"`) == "compatible became_untyped"
expect ruling(`string = "a"`, `= "b"`) == "compatible became_untyped, breaking value_changed"
expect ruling("= 1", "= missing") == "undecided check_error the new version, undecided unknown_type"
expect ruling("complex128 = 1i", "= 1i") == "breaking type_changed"
