// A small election with blocs that the tests share.
import ./election { Election }

pub const harbour = `{"name": "Harbour", "seats": 5}`

pub const left = `{"name": "Left", "parties": ["ASH", "ELM"]}`
pub const centre = `{"name": "Centre", "parties": ["ELM", "OAK"]}`
pub const oak = `{"name": "Oak", "parties": ["OAK"]}`

// What a test may vary. Each district and bloc is given as its JSON.
pub data Town {
  threshold: Int = 0,
  districts: List<Text> = [harbour],
  blocs: List<Text> = [left, centre, oak],
}

pub fn Town.json(self) -> Text {
  """
    \{
      "name": "Town Council",
      "method": "dhondt",
      "threshold_percent": {@threshold},
      "parties": [
        \{"code": "ASH", "name": "Ash Party", "color": "red"},
        \{"code": "ELM", "name": "Elm Party", "color": "green"},
        \{"code": "OAK", "name": "Oak Party", "color": "blue"}
      ],
      "districts": [{@districts.join(", ")}],
      "blocs": [{@blocs.join(", ")}]
    }
    """
}

pub fn Town.election(self) -> Election {
  Election.parse(@json()) catch e { panic("the sample is invalid: {e.reason}") }
}
