// Why a feed is read as specs/feed says, and what follows from that.
part of feed

// Whether a reader is in the state that these lines lead to.
spec fn has_read(reader: Reader, lines: [[u8]]) -> Bool {
  districts = reader.election.districts
  reader.latest.size == districts.size
    and every at, district in districts { reader.positions.get(district.name) == at }
    and every name, at in reader.positions { at < districts.size and districts[at].name == name }
    and every at, district in districts {
      is_last_of(accepted_reports(district, lines), reader.latest[at])
    }
    and every key, count in reader.accepted {
      key.0 < districts.size
        and accepted_reports(districts[key.0], lines).has(as_sent(key.1, count))
    }
    and every at, district in districts {
      every sent in accepted_reports(district, lines) {
        any key, _ in reader.accepted { key.0 == at and key.1 == sent.number }
      }
    }
}

proof fn last_accepted_is_highest(district: District, lines: [[u8]]) {
  claim if accepted_reports(district, lines).last() is some(last) {
    any text in lines {
      report_on(district, text) is some(written) and states(written, last)
    }
  }

  claim every index in 0..lines.size {
    if report_at(district, lines, index) is some(sent) {
      sent.number <= (accepted_reports(district, lines).last()?.number else 0)
    }
  }

  if lines.size > 0 { last_accepted_is_highest(district, lines[..lines.size - 1]) }
}

proof fn accepted_reports_grow(district: District, lines: [[u8]], added: [[u8]]) {
  decreases added.size
  claim if accepted_reports(district, lines).last() is some(was) {
    reports = accepted_reports(district, lines + added)
    reports.last() is some(now)
      and now.number >= was.number
      and (not corrects(was, now) or (last_correction_in(reports)?.number else 0) > was.number)
  }

  if added.size > 0 {
    fewer = added[..added.size - 1]
    accepted_reports_grow(district, lines, fewer)
  }
}

proof fn same_reports_go_on_alike(district: District, one: [[u8]], other: [[u8]], added: [[u8]]) {
  require accepted_reports(district, one) == accepted_reports(district, other)
  decreases added.size
  claim accepted_reports(district, one + added) == accepted_reports(district, other + added)

  if added.size > 0 {
    same_reports_go_on_alike(district, one, other, added[..added.size - 1])
  }
}
