// What's saved for publication.
import json { Json }
import time
import ./blocs { BlocResult, is_sum_for }
import ./board { Board, Totals, are_totals_of }
import ./changes { is_all_acknowledged }
import ./desk { Desk }
import ./feed { ReportNumber }
import ./results { DistrictResult, LastSeat, PartyResult, Tie }
import ./rules { Method, SeatCount, Seats, Threshold, Votes }

// A Report, in a shape that's only for a snapshot's file. That gives a correction by its number.
pub data PublishedReport {
  number: ReportNumber,
  last_correction: ReportNumber?,
  counted: Votes,
  uncounted: Votes,
}

// A DistrictResult with its report in that shape.
pub data PublishedDistrict {
  name: Text,
  seats: SeatCount,
  report: PublishedReport?,
  parties: List<PartyResult>,
  tie: Tie?,
  undecided: Seats,
  last_seat: LastSeat?,
}

// A snapshot's readers always find the same fields.
pub PublishedReport is Json { writes_null = true }
pub PublishedDistrict is Json { writes_null = true }

spec fn publishes(published: PublishedDistrict, district: DistrictResult) -> Bool {
  published.name == district.name
    and published.seats == district.seats
    and published.parties == district.parties
    and published.tie == district.tie
    and published.undecided == district.undecided
    and published.last_seat == district.last_seat
    and if district.report is some(report) {
      published.report is some(saved)
        and saved.number == report.number
        and saved.last_correction == report.last_correction?.number
        and saved.counted == report.count.counted
        and saved.uncounted == report.count.uncounted
    } else {
      published.report is none
    }
}

pub fn PublishedDistrict.of(district: DistrictResult) -> PublishedDistrict {
  claim publishes(result, district)

  PublishedDistrict {
    name: district.name,
    seats: district.seats,
    report: district.report.map(report => PublishedReport {
      number: report.number,
      last_correction: report.last_correction?.number,
      counted: report.count.counted,
      uncounted: report.count.uncounted,
    }),
    parties: district.parties,
    tie: district.tie,
    undecided: district.undecided,
    last_seat: district.last_seat,
  }
}

// A refused line's own text isn't for publication.
data RefusedLine { line: Size, reason: Text }

// The fields are private, so a snapshot can only come from `Snapshot.of`.
pub type Snapshot {
  election: Text,
  taken_at: Moment,
  method: Method,
  threshold_percent: Threshold,
  totals: Totals,
  districts: List<PublishedDistrict>,
  blocs: List<BlocResult>,
  refused_lines: List<RefusedLine>,
}

Snapshot is Json { writes_null = true }

// Whether all of a snapshot is from this one board, and its totals are the sums of its districts.
pub spec fn is_snapshot_of(board: Board, taken: Snapshot) -> Bool {
  taken.election == board.election.name
    and taken.method == board.election.method
    and taken.threshold_percent == board.election.threshold
    and taken.districts.size == board.districts.size
    and every at, district in board.districts { publishes(taken.districts[at], district) }
    and taken.blocs == board.blocs
    and taken.refused_lines.size == board.feed.refusals.size
    and every at, refusal in board.feed.refusals {
      taken.refused_lines[at].line == refusal.line
        and taken.refused_lines[at].reason == refusal.reason
    }
    and are_totals_of(board.election.parties, board.districts, taken.totals)
    and taken.blocs.size == board.election.blocs.size
    and every at, bloc in board.election.blocs {
      is_sum_for(bloc, taken.totals.majority, taken.blocs[at])
    }
}

pub fn Snapshot.of(desk: Desk, now: Moment) -> Snapshot? {
  claim (result is not none) == is_all_acknowledged(desk.board.value, desk.acknowledged.value)
  claim if result is some(taken) {
    is_snapshot_of(desk.board.value, taken) and taken.taken_at == now
  }

  if not desk.changes.value.is_empty() { return none }
  board = desk.board
  Snapshot {
    election: board.election.name,
    taken_at: now,
    method: board.election.method,
    threshold_percent: board.election.threshold,
    totals: board.totals(),
    districts: board.districts.map(district => PublishedDistrict.of(district)),
    blocs: board.blocs,
    refused_lines: board.feed.refusals.map(refusal => RefusedLine {
      line: refusal.line,
      reason: refusal.reason,
    }),
  }
}

// Names sort by time, and don't come round again if earlier files are moved away.
pub fn Snapshot.file_name(self) -> Text {
  ms = @taken_at.ms().floor_mod(24h.ms())
  clock = [ms / 3_600_000, ms / 60_000 % 60, ms / 1000 % 60].map(part => part.zero_pad(2)).join("")
  "{time.date(@taken_at)}T{clock}.{(ms % 1000).zero_pad(3)}Z.json"
}

pub spec fn is_file_of(taken: Snapshot, text: [u8]) -> Bool { json.means(text, taken) }

pub fn Snapshot.file_text(self) -> Text {
  claim is_file_of(self, result)

  json.pretty(json.encode(self)) + "\n"
}
