// An election: its seat rules, parties, districts and blocs, as election.json gives them.
import json { Json }
import ./rules { Method, Rules, SeatCount, Threshold }

pub type Name = Text where not it.is_blank(), "can't be blank"

pub table Color {
  red
  orange
  yellow
  green
  teal
  blue
  purple
  pink
  brown
  gray
}

pub data Party { code: Name, name: Name, color: Color }

// `ballot` has the codes of the parties that stand here. A district's counts and seats are listed
// in that order.
pub type District {
  pub readonly name: Text,
  pub readonly rules: Rules,
  pub readonly ballot: List<Text>,
}
  claim are_distinct(@ballot)

// A coalition that the desk follows. `parties` has their codes.
pub data Bloc { name: Name, parties: List<Text> }

pub type Election {
  pub readonly name: Text,
  pub readonly method: Method,
  pub readonly threshold: Threshold,
  pub readonly parties: List<Party>,
  pub readonly districts: List<District>,
  pub readonly blocs: List<Bloc>,
}
  // A code means one party, and a name means one district.
  claim every b in 0..@parties.size {
    every a in 0..b { @parties[a].code != @parties[b].code }
  }
  claim every b in 0..@districts.size {
    every a in 0..b { @districts[a].name != @districts[b].name }
  }
  claim every district in @districts {
    every code in district.ballot { @parties.any(party => party.code == code) }
  }

  // Each district has the rules that the screen and a snapshot give for the whole election.
  claim every district in @districts {
    district.rules.method == @method and district.rules.threshold == @threshold
  }

  // A name means one bloc, which has some of the election's parties, each once.
  claim every b in 0..@blocs.size {
    every a in 0..b { @blocs[a].name != @blocs[b].name }
  }
  claim every bloc in @blocs {
    not bloc.parties.is_empty()
      and are_distinct(bloc.parties)
      and every code in bloc.parties { @parties.any(party => party.code == code) }
  }

pub spec fn are_distinct(names: [Text]) -> Bool {
  every b in 0..names.size {
    every a in 0..b { names[a] != names[b] }
  }
}

data DistrictEntry { name: Name, seats: SeatCount, parties: List<Text>? = none }

data ElectionFile is Json {
  name: Name,
  method: Method,
  threshold_percent: Threshold = 0,
  parties: List<Party>,
  districts: List<DistrictEntry>,
  blocs: List<Bloc> = [],
}

pub data InvalidElection { reason: Text }

pub fn Election.parse(source: [u8]) -> Election {
  file = json.decode_strict<ElectionFile>(source) catch e { fail InvalidElection { reason: "{e}" } }
  codes: List<Text> = file.parties.map(party => party.code)
  check_names("parties", codes)
  check_names("districts", file.districts.map(entry => entry.name))

  var districts = List<District>()
  for entry in file.districts {
    ballot = entry.parties else codes
    check_parties("the parties of {entry.name}", ballot, codes)

    seat_rules = Rules {
      method: file.method,
      threshold: file.threshold_percent,
      seats: entry.seats,
    }

    districts.push(District { name: entry.name, rules: seat_rules, ballot })
  }

  if not file.blocs.is_empty() { check_names("blocs", file.blocs.map(bloc => bloc.name)) }
  for bloc in file.blocs {
    check_parties("the parties of bloc {bloc.name}", bloc.parties, codes)
  }

  Election {
    name: file.name,
    method: file.method,
    threshold: file.threshold_percent,
    parties: file.parties,
    districts,
    blocs: file.blocs,
  }
}

fn check_parties(list_name: Str, listed: [Text], known: [Text]) {
  claim if succeeds {
    not listed.is_empty() and are_distinct(listed) and every code in listed { known.has(code) }
  }

  check_names(list_name, listed)
  if listed.first_where(code => not known.has(code)) is some(code) {
    fail InvalidElection { reason: "{list_name}: there's no party {code}" }
  }
}

// Reports find districts and parties by name, so no two may share one.
fn check_names(list_name: Str, names: [Text]) {
  claim if succeeds { not names.is_empty() and are_distinct(names) }

  if names.is_empty() {
    fail InvalidElection { reason: "{list_name}: the list is empty" }
  }

  var seen = Set<Text>()
  for name in names {
    if not seen.add(name) {
      fail InvalidElection { reason: "{list_name}: {name} is there twice" }
    }
  }
}

pub fn Election.seats(self) -> Int { @districts.sum(district => district.rules.seats) }

pub fn Election.majority(self) -> Int { @seats() / 2 + 1 }

// Describes the rules in a few words, such as "D'Hondt, 5% district threshold".
pub fn Election.rules_text(self) -> Text {
  if @threshold == 0 { return @method.title }
  "{@method.title}, {@threshold.text().without_trailing_zeros()}% district threshold"
}
