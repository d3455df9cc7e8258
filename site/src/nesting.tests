test "no two lines of an outline have the same full name, whatever the agency calls them" {
  names: List<Text> = [
    "A",
    "B",
    "A › B",
    "A ›",
    "› B",
    "Whole system",
    "“Whole system”",
    "“A",
    "B”",
    "Whole system” › “Whole system",
  ]

  var scopes: List<Scope> = [Scope {}]
  for service in names {
    scopes.push(Scope { service })
    for route in names { scopes.push(Scope { service, route }) }
  }

  by_name = scopes.group_by(scope => name_of(scope, standard))
  expect by_name.keys().filter(name => by_name[name].size > 1) == []
}

test "a name is only quoted where it could be misread" {
  scope = Scope { service: "Rider's “Rapid”", route: "Downtown › Airport" }
  expect name_of(scope, standard) == "Rider's “Rapid” › “Downtown › Airport”"
  expect short_name_of(scope, standard) == "Downtown › Airport"
}
