import ./cases { rulings }
import ./fixtures { describe, own, packages }

test "an error in either version is undecided, even in a function's body" {
  broken = `func f() { missing() }`
  expect rulings(broken, "") == ["undecided check_error the old version"]
  expect rulings("", broken) == ["undecided check_error the new version"]
}

test "a type error doesn't hide a removal" {
  expect rulings(`var A, B int`, `var A int = ""`)
    == ["undecided check_error the new version", "breaking removed lib.B"]
}

test "a syntax error doesn't look like a removal" {
  expect rulings(`func F() {}`, `func F( {}`) == ["undecided check_error the new version"]
}

test "nothing is ruled from a description that the source contradicts" {
  source = `var A, B int`
  var wrong = describe(source)
  wrong.declarations[own("A")].position = wrong.declarations[own("B")].position
  found = judge_described(wrong, packages(source), describe(""), packages(""))
  expect found.map(finding => finding.ruling) == [:undecided(:wrong_position)]
}
