test "no two lines of an outline have the same full name, whatever the agency calls them" {
  names: List<Text> = [
    "A",
    "B",
    "A › B",
    "A ›",
    "› B",
    "Whole system",
    "“Whole system”",
    "“A",
    "B”",
    "Whole system” › “Whole system",
  ]

  var scopes: List<Scope> = [Scope {}]
  for service in names {
    scopes.push(Scope { service })
    for route in names { scopes.push(Scope { service, route }) }
  }

  by_name = scopes.group_by(scope => name_of(scope, standard))
  expect by_name.keys().filter(name => by_name[name].size > 1) == []
}

test "a name is only quoted where it could be misread" {
  scope = Scope { service: "Rider's “Rapid”", route: "Downtown › Airport" }
  expect name_of(scope, standard) == "Rider's “Rapid” › “Downtown › Airport”"
  expect short_name_of(scope, standard) == "Downtown › Airport"
}

test "any nesting is among the 65 that it's compared with" {
  for mine in all {
    others = compared(mine.find(:month))
    expect others.size == 65 and Set.of(others).size == 65 and others.has(mine)
    expect others.all(levels => levels.has(:month) == mine.has(:month))
  }
}

test "each of them can be saved, and has Month at that depth, or last" {
  depth = each(0..5)
  for levels in compared(depth) {
    expect all.has(levels) and levels.find(:month) == min(depth, levels.size - 1)
  }
}
