import ./cases { checked_findings, rulings }

test "the underlying type has to stay as it is" {
  (was, now) = each(
    ("int32", "int64"),
    ("[]int", "[2]int"),
    (`struct{}`, "int"),
    (`struct{}`, `interface{}`),
    (`interface{}`, `struct{}`),
    (`interface{ ~int }`, "int"),
    ("func(int)", "func(int) error"),
  )

  expect rulings("type T {was}", "type T {now}") == ["breaking underlying_changed lib.T"]
}

test "recursive types are followed to the change, through a renaming" {
  was = `type a struct{ Next *a; B []b }; type b struct{ A map[int]a; N int }; var V a`
  now = `type x struct{ Next *x; B []y }; type y struct{ A map[int]x; N int }; var V x`
  expect rulings(was, now).is_empty()

  [finding] = checked_findings(was, now.replace("N int", "N uint")) else panic("there's one change")
  expect finding.subject == "lib.b.N"
    and finding.details == [
      "was: int",
      "now: uint",
      "Callers can't name this type, but reach it through lib.a.B.",
      "In its place there's now lib.y.",
    ]
}

test "a type that only unexported fields hold may change" {
  outer = `type T struct{ x t }`
  expect rulings("{outer}; type t struct\{ A int }", "{outer}; type t bool").is_empty()
}

test "a change in another module's type counts if the library exposes it" {
  library = "import \"dep/x\"; func F() x.T\n-- dep/x/x.go\ntype T int; type U int; "
  expect rulings("{library}func (T) M(); func (U) M()", library)
    == ["breaking method_removed x.T.M"]
}

test "a hidden struct that's only ever passed in by pointer may change" {
  options = `type Option func(*config); func New(...Option)`
  was = `type config struct{ Retries int }`
  now = `type config struct{ hooks []func() }`
  expect rulings("{options}; {was}", "{options}; {now}").is_empty()

  handed_out = "{options}; func Peek() *config"
  expect rulings("{handed_out}; {was}", "{handed_out}; {now}")
    == ["breaking field_removed lib.config.Retries", "breaking not_comparable lib.config"]
}
