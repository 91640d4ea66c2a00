// Generated nights of reports, reviews, snapshots and crashes, compared with a model.
import server/scenarios { write_file }
import ../board { Board }
import ../main {
  feed_path, published_districts, restart, saved_snapshots, start, wait_for_answer,
  wait_for_next_read, with_folder,
}
import ../samples { AnyReport, Town, bloc_town, numbered, outlooks, threshold_town }

with scenarios

// All that an editor answers for, in each district and each bloc.
fn calls_on(shown: Board) -> List<Text> {
  districts = shown.districts.map(district => {
    parties = district.parties.map(own => "{own.party} {own.seats} {own.safe}").join(", ")
    tie = district.tie.map(tie => "{tie.parties} {tie.seats}") else "no tie"
    "{parties}; {tie}; {district.report?.last_correction?.number else 0}"
  })

  districts + outlooks(shown.blocs)
}

// Counting on keeps the last report's votes, and only lowers its limit. That can move a bloc alone.
type Step = report(AnyReport) | count_on | review | acknowledge | save | crash
type Steps = List<Step> where it.size <= 12

// Adds a report to those in the feed, and waits until the screen has read it.
fn send(edit reports: List<AnyReport>, report: AnyReport) {
  reports.push(report)
  write_file(feed_path, numbered(reports).join(""))
  wait_for_next_read()
}

// Takes the steps, and after each compares the snapshots with those that a simple model would save.
fn play_night(town: Town, steps: [Step]) {
  with_folder(town, () => {
    var program = start(), reports = List<AnyReport>(), published = List<Board>()
    var acknowledged = calls_on(town.board([])), in_review: List<Text>? = none
    for step in steps + [:acknowledge, :save, :review, :acknowledge, :save] {
      now = town.board(numbered(reports))
      match step {
        :report(report) => send(edit reports, report)
        :count_on => if reports.last() is some(last) {
          send(edit reports, AnyReport { ..last, uncounted: last.uncounted / 2 })
        }
        :review => {
          program.type_text("c")
          in_review = calls_on(now)
        }
        :acknowledge => {
          program.type_text("A")
          acknowledged = in_review.take() else acknowledged
        }
        :save => {
          program.type_text("s")
          if calls_on(now) == acknowledged { published.push(now) }
        }
        :crash => (program, in_review) = (restart(program), none)
      }

      wait_for_answer()
      expect saved_snapshots().map(saved => (saved.districts, saved.blocs))
        == published.map(shown => (published_districts(shown), shown.blocs))
    }

    expect not published.is_empty()
  })
}

test "over a whole night, a snapshot is saved just when an editor has seen what's in it" (
  steps: Steps,
) {
  play_night(threshold_town, steps)
}

test "over a whole night, a snapshot is saved just when an editor has seen its blocs too" (
  steps: Steps,
) {
  close = AnyReport { is_harbour: true, votes: [4, 3, 4], uncounted: 2 }
  play_night(bloc_town, [Step.report(close)] + steps)
}
