import ../schemadoc { named }

test "a name lists a type's heads, and then its view" {
  expect definition_name(named("User"), none) == "User"
  expect definition_name(named("User"), :input) == "User-Input"
  expect definition_name(named("Page", [named("User")]), :patch) == "Page-User-Patch"
  expect definition_name(named("Pair", [:list(named("User")), :text]), :output)
    == "Pair-list-User-text-Output"
}

test "the same arguments, grouped differently, give different names" {
  pair = named("Pair", [:text, :text])
  expect definition_name(named("Pair", [pair, :text]), none) == "Pair-Pair-text-text-text"
  expect definition_name(named("Pair", [:text, pair]), none) == "Pair-text-Pair-text-text"
}
