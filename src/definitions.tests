import ../schemadoc { field, named, read_only, record, write_only }

// The names of the definitions that these views of a Team need.
fn names_for(wanted: [View]) -> List<Text> {
  catalog = Catalog.new([
    record("Team", [field("members", :list(named("User")))]),
    record("User", [
      field("address", named("Address")),
      read_only("audit", named("Audit")),
      write_only("login", named("Login")),
    ]),
    record("Address", []),
    record("Audit", []),
    record("Login", []),
    record("Unused", []),
  ])

  bodies = instances.instantiate(catalog, [named("Team")])
  examples = Examples.new(catalog, bodies)
  starts = wanted.map(view => TypeView { type: named("Team"), view })
  Set.of(Definitions.new(catalog, bodies, examples, starts).entries.map((_, each) => each.name))
    .keys()
    .sorted()
}

test "the views share what agrees" {
  expect names_for([:input, :output])
    == ["Address", "Audit", "Login", "Team-Input", "Team-Output", "User-Input", "User-Output"]
}

test "one view alone keeps its names, and leaves out the types of its hidden fields" {
  expect names_for([:input]) == ["Address", "Login", "Team-Input", "User-Input"]
  expect names_for([:output]) == ["Address", "Audit", "Team-Output", "User-Output"]
}
