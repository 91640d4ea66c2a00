// The parliament chart: a half circle with a mark for each seat.
import extra/tui { Frame, Style }
import ./board { Totals }
import ./election { Election }
import ./styles

pub table Standing | mark: Str | title: Str {
  safe             | "●"       | "safe"
  movable          | "○"       | "could move"
  tied             | "?"       | "tied"
  undecided        | "·"       | "undecided"
}

// Seats that sit together and look alike.
pub data Bench { standing: Standing, seats: Int, style: Style }

// Seats the parties from left to right in the election's order, and then the seats that have none.
pub fn benches(election: Election, totals: Totals) -> List<Bench> {
  var all = List<Bench>()
  for at, total in totals.parties {
    style = styles.of_color(election.parties[at].color)
    all.push(Bench { standing: :safe, seats: total.safe, style })
    all.push(Bench { standing: :movable, seats: total.seats - total.safe, style })
  }

  all.push(Bench { standing: :tied, seats: totals.tied, style: styles.attention })
  all.push(Bench { standing: :undecided, seats: totals.undecided, style: styles.muted })
  all
}

// Draws as many marks as there are seats, or if they don't fit, fewer in proportion and a caption.
pub fn draw(edit frame: Frame, all: [Bench]) {
  seats = all.sum(bench => bench.seats)
  largest_radius = min(frame.rows - 1, (frame.columns - 1) / 4)
  if largest_radius < smallest_radius { return }

  places = arrange(seats, largest_radius)
  var bench = 0, seats_before = 0
  for mark, place in places {
    // Each mark stands for the seat in the middle of its share.
    seat = (2 * mark + 1) * seats / (2 * places.size)
    while seat >= seats_before + all[bench].seats {
      seats_before += all[bench].seats
      bench += 1
    }

    frame.put(
      frame.columns / 2 + place.across,
      frame.rows - 1 - place.up,
      all[bench].standing.mark,
      all[bench].style,
    )
  }

  if places.size < seats { frame.put(0, 0, "scaled", styles.muted) }
}

const smallest_radius = 2

// Columns and rows from the center of the chart's base. A row is as tall as two columns are wide.
data Place { across: Int, up: Int }

// Returns places from left to right, with a blank column between them if there's room for that.
fn arrange(seats: Int, largest_radius: Int) -> List<Place> {
  spacing = if places_within(largest_radius, 2).size >= seats { 2 } else { 1 }
  var places = places_within(largest_radius, spacing)

  // A ring that's under half full looks thin, so a smaller one is better.
  for radius in reverse smallest_radius..largest_radius {
    smaller = places_within(radius, spacing)
    if 2 * seats >= places.size or smaller.size < seats { break }
    places = smaller
  }

  left_to_right(places.first_items(seats))
}

// Returns the places in a half ring, the outermost first. A radius is in rows.
fn places_within(radius: Int, spacing: Int) -> List<Place> {
  var places = List<Place>()
  for up in 0..=radius {
    for step in -2 * radius / spacing..=2 * radius / spacing {
      place = Place { across: step * spacing, up }
      is_inside = place.distance_squared() < (2 * radius + 1).pow(2)
      is_on_floor = 9 * place.distance_squared() < (2 * radius).pow(2)
      if is_inside and not is_on_floor { places.push(place) }
    }
  }

  places.sorted_by(place => -place.distance_squared())
}

fn Place.distance_squared(self) -> Int { @across.pow(2) + (2 * @up).pow(2) }

fn left_to_right(places: [Place]) -> List<Place> {
  places.sorted_by(place => (-F64(2 * place.up).atan2(F64(place.across)), place.across))
}
