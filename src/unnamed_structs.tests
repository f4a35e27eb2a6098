import ./cases { compiles, rulings }

test "a member that becomes ambiguous in an unnamed struct is breaking" {
  was = `type Log struct{}; type DB struct{}; func (DB) Close(); var Default struct{ Log; DB }`
  now = "{was}; func (Log) Close()"
  caller = `func _() { lib.Default.Close() }`
  expect (compiles(caller, was), compiles(caller, now)) == (true, false)
  expect rulings(was, now)
    == ["compatible added lib.Log.Close", "breaking method_removed lib.Default.Close"]
}

test "so is a field, in an alias or a result" {
  (code, name) =
    each((`type App = struct{ User; Team }`, "App"), (`func List() []struct{ User; Team }`, "List"))

  was = "type User struct\{ ID int }; type Team struct\{ x int }; {code}"
  expect rulings(was, was.replace("x int", "x, ID int"))
    == ["compatible added lib.Team.ID", "breaking field_removed lib.{name}.ID"]
}
