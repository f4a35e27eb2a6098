import ./cases { compiles, rulings }

fn ruling(was: Str, now: Str) -> Text {
  rulings("type T int; const C {was}", "type T int; const C {now}").join(", ").replace(" lib.C", "")
}

expect ruling("= 0x10", "= 1 << 4") == ""
expect ruling("complex128 = 1", "complex128 = 1.0 + 0i") == ""
expect ruling("= 1", "= 2") == "breaking value_changed"
expect ruling("= 1.0 / 3", "= 0.333333333") == "breaking value_changed"
expect ruling("= 2.5i", "= 2i") == "breaking value_changed"
expect ruling("= 1 << 200", "= 1<<200 + 1") == "breaking value_changed"
expect ruling(`= "1/2"`, `= "1/3"`) == "breaking value_changed"
expect ruling("T = 1", "T = 2") == "breaking value_changed"
expect ruling("T = 1", "int = 1") == "breaking type_changed"
expect ruling("T = 1", "= 1") == "breaking type_changed"
expect ruling("= 1", "= 1.0") == "breaking type_changed"
expect ruling("= 'a'", "= 97") == "breaking type_changed"
expect ruling("= 1", "int = 1") == "breaking became_typed"
expect ruling("int = 1", "= 1") == "breaking type_changed"
expect ruling(`string = "a"`, `= "a"`) == "compatible became_untyped"
expect ruling(`string = "a"`, `= "b"`) == "compatible became_untyped, breaking value_changed"
expect ruling("= 1", "= missing") == "undecided check_error the new version, undecided unknown_type"
expect ruling("complex128 = 1i", "= 1i") == "breaking type_changed"

test "a constant may lose its type just when Go says that what's made from it keeps its own" {
  (type, value) = each(
    ("bool", "true"),
    ("string", `"a"`),
    ("int", "1"),
    ("rune", "'a'"),
    ("float64", "1.5"),
    ("complex128", "1i"),
  )

  var breaks = false
  for use in ["lib.C", "lib.C + 0i", "real(lib.C) + 0i", "len(lib.C) + 0i", "!lib.C"] {
    for wanted in [type, "float64", "int"] {
      code = "var v = {use}; var _ {wanted} = v"
      if compiles(code, "const C {type} = {value}") and not compiles(code, "const C = {value}") {
        breaks = true
      }
    }
  }

  expect ruling("{type} = {value}", "= {value}")
    == if breaks { "breaking type_changed" } else { "compatible became_untyped" }
}
