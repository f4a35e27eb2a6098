// Tries each kind of value as each kind of sealed interface, with Go's type checker as the referee.
import ./cases { checked_findings, compiles }

const common = `
  import "dep/x"
  type a int; type b int
  type own int; func (own) seal()
  type ofA int; func (ofA) apply(a)
  type ofB int; func (ofB) apply(b)
  type m interface{ M() }
  type sealer interface{ seal() }
  type theirs = x.Sealed
  type O[T any] interface{ apply(T) }
  func TakeO(O[a])
  `

const other_module = "\n-- dep/x/x.go\ntype Sealed interface\{ closed() }"

// Each has a declaration that embeds E, and the start of a caller that gets a value v from it.
const holders: List<(Text, Text)> = [
  (`type T struct{ E; m }`, `func _(v lib.T) {`),
  (`type T interface{ E; m }`, `func _(v lib.T) {`),
  (`type T = interface{ E; m }`, `func _(v lib.T) {`),
  (`type T interface{ comparable; E; m }`, `func _[P lib.T](v P) {`),
  (`type t struct{ E; m }; var V *t`, `func _() { v := lib.V;`),
  (`type t struct{ E }; var V struct{ t; m }`, `func _() { v := lib.V;`),
]

const embedded: List<Text> = ["own", "ofA", "ofB", "sealer", "theirs", "any"]
const conversions: List<Text> = ["var _ lib.I = v", "var _ x.Sealed = v", "lib.TakeO(v)"]

test "there's no all-clear if a value stops implementing a sealed interface" {
  set_time_limit(120s)
  (holder, opening) = holders[each(0..holders.size)]
  callers = conversions.map(conversion => "{opening} {conversion} }")
  var libraries = List<Text>()
  for type in embedded {
    for demands in ["M()", "M(); N()"] {
      interface = "type I interface\{ seal(); {demands} }"
      libraries.push("{common}\n{interface}\n{holder.replace("E", type)}{other_module}")
    }
  }

  for was in libraries {
    working = callers.filter(caller => compiles(caller, was))
    for now in libraries {
      if working.all(caller => compiles(caller, now)) { continue }

      is_all_clear = checked_findings(was, now).all(finding => finding.ruling is :compatible(_))
      expect (was, now, is_all_clear) == (was, now, false)
    }
  }
}
