const sample: Str = `
  {
    "platforms": ["windows", "linux"],
    "functions": [{"name": "save", "slow": "disk"}, {"name": "click"}],
    "entries": [{"function": "click", "thread": "interface"}],
    "calls": [{"from": "click", "to": "save", "platforms": ["linux"]}]
  }
  `

// Returns the field that's refused once the sample has been edited.
fn refused_field(before: Str, after: Str) -> Text? {
  expect sample.contains(before)
  _ = parse(sample.replace(before, after)) catch error.Error(e) {
    expect e.status == 400
    return error.field_of(e)
  }

  none
}

test "a call exists only on its own platforms, and an entry that lists none on all" {
  graph = parse(sample)
  expect graph.platforms == ["linux", "windows"] and graph.functions.keys() == ["click", "save"]

  (entry, call) =
    (Call { caller: none, callee: 0, via: :interface }, Call { caller: 0, callee: 1, via: :direct })
  expect graph.has_call(entry, 0) and graph.has_call(entry, 1)
  expect graph.has_call(call, 0) and not graph.has_call(call, 1)
}

test "a call that's listed twice exists on the platforms of both" {
  twice = `["linux"]}, {"from": "click", "to": "save", "platforms": ["windows"]}`
  expect parse(sample.replace(`["linux"]}`, twice))
    == parse(sample.replace(`, "platforms": ["linux"]`, ""))
}

test "a slip is refused, and its field is named" {
  expect refused_field(`"to": "save"`, `"to": "sav"`) == "calls[0].to"
  expect refused_field(`"from": "click"`, `"from": "Click"`) == "calls[0].from"
  expect refused_field(`"function": "click"`, `"function": "tap"`) == "entries[0].function"
  expect refused_field(`["linux"]`, each("[]", `["linux", "macos"]`)) == "calls[0].platforms"
  expect refused_field(`{"name": "click"}`, `{"name": "save"}`) == "functions[1].name"
  expect refused_field(`["windows", "linux"]`, each("[]", `["linux", "linux"]`)) == "platforms"
  expect refused_field(`"interface"`, `"interface", "platforms": ["linux"]`) == "entries"
}

test "a build may have 16 platforms, and no more" {
  others = List.filled_by(14, n => "\"p{n}\"").join(", ")
  expect refused_field(`"windows"`, "\"windows\", {others}") is none
  expect refused_field(`"windows"`, "\"windows\", \"macos\", {others}") == "platforms"
}
