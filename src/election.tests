import ./samples { Town, centre, left, threshold_town }

// Returns why the sample is refused after one edit.
fn refusal(original: Str, replacement: Str) -> Text {
  _ = Election.parse(threshold_town.json().replace(original, replacement)) catch e {
    return e.reason
  }

  "accepted"
}

test "every party stands in a district, unless the district lists its own" {
  small = threshold_town.election()
  expect small.districts.map(district => district.ballot.join(" ")) == ["ASH ELM OAK", "OAK ASH"]
  expect small.districts[1].rules == Rules { method: :dhondt, threshold: 5, seats: 3 }
  expect small.seats() == 8
}

fn with_threshold(percent: Str) -> Election {
  Election.parse(threshold_town.json().replace(`percent": 5`, "percent\": {percent}"))
}

test "the rules are described in words" {
  expect threshold_town.election().rules_text() == "D'Hondt, 5% district threshold"
  expect with_threshold("3.25").rules_text().contains(" 3.25% ")
  expect with_threshold("0").rules_text() == "D'Hondt"
}

test "names and colors are the file's" {
  parsed = Election.parse(threshold_town.json().replace("Town Council", "City Hall"))
  expect parsed.name == "City Hall"
  expect parsed.parties[1] == Party { code: "ELM", name: "Elm Party", color: :green }
}

test "each district gets the election's method and threshold" {
  method = each(Method.all)
  parsed = Election.parse(threshold_town.json().replace("dhondt", method.name))
  expect parsed.districts.map(district => district.rules)
    == [Rules { method, threshold: 5, seats: 5 }, Rules { method, threshold: 5, seats: 3 }]
}

test "names that a report couldn't tell apart are refused" {
  expect refusal("ELM", "ASH") == "parties: ASH is there twice"
  expect refusal("Isles", "Harbour") == "districts: Harbour is there twice"
  expect refusal(`["OAK", "ASH"]`, `["OAK", "OAK"]`) == "the parties of Isles: OAK is there twice"
  expect refusal(`["OAK", "ASH"]`, `["TAN"]`) == "the parties of Isles: there's no party TAN"
  expect refusal(`["OAK", "ASH"]`, "[]") == "the parties of Isles: the list is empty"
  expect refusal("Isles", " ").contains("can't be blank")
}

test "a rule that's misspelled or out of range is refused, and never ignored" {
  expect refusal("threshold_percent", "treshold_percent").contains("treshold_percent")
  expect refusal("dhondt", "hare").contains("method")
  expect refusal(`percent": 5`, each(`percent": 100`, `percent": -1`, `percent": 4.999`))
    .contains("threshold_percent")
  expect refusal(`"seats": 5`, each(`"seats": 0`, `"seats": 1001`)).contains("districts[0].seats")
}

test "blocs are optional, keep their order, and may overlap or have one party" {
  empty_list = threshold_town.json().replace(`"method"`, `"blocs": [], "method"`)
  expect threshold_town.election().blocs.is_empty() and Election.parse(empty_list).blocs.is_empty()
  expect Town {}.election().blocs == [
    Bloc { name: "Left", parties: ["ASH", "ELM"] },
    Bloc { name: "Centre", parties: ["ELM", "OAK"] },
    Bloc { name: "Oak", parties: ["OAK"] },
  ]
}

// Returns why an election is refused if this bloc comes after Centre and Left.
fn bloc_refusal(bloc: Str) -> Text {
  _ = Election.parse(Town { blocs: [centre, left, bloc] }.json()) catch e { return e.reason }
  "accepted"
}

test "a bloc that's wrong is refused, and the reason says which it is" {
  expect bloc_refusal(`{"name": "Wood", "parties": ["ASH", "FIR"]}`)
    == "the parties of bloc Wood: there's no party FIR"
  expect bloc_refusal(`{"name": "Wood", "parties": ["ASH", "ASH"]}`)
    == "the parties of bloc Wood: ASH is there twice"
  expect bloc_refusal(`{"name": "Wood", "parties": []}`)
    == "the parties of bloc Wood: the list is empty"
  expect bloc_refusal(`{"name": "Left", "parties": ["OAK"]}`) == "blocs: Left is there twice"
  expect bloc_refusal(`{"name": "", "parties": ["OAK"]}`).contains(each("blocs[2]", "blank"))
  expect bloc_refusal(`{"name": "Wood"}`).contains(each("blocs[2]", "parties"))
}
