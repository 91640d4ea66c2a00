fn drawn(size: (Int, Int), safe: Int, movable: Int, tied: Int) -> Text {
  var frame = Frame.new(size)
  draw(edit frame, [
    Bench { standing: :safe, seats: safe, style: Style {} },
    Bench { standing: :movable, seats: movable, style: Style {} },
    Bench { standing: :tied, seats: tied, style: Style {} },
  ])
  frame.text()
}

test "benches fill the half circle from the left" {
  rows = drawn((13, 4), safe: 8, movable: 7, tied: 1).lines().map(line => Text(line.trim()))
  expect rows.last() == "● ●       ○ ?"
}

type ChartSide = Int where 0 <= it <= 60

test "there's a mark for each seat, unless the chart says that it's scaled" (
  columns: ChartSide,
  rows: ChartSide,
  safe: u8,
  movable: u8,
  tied: u8,
) {
  picture = drawn((columns, rows), safe, movable, tied)
  if columns < 9 or rows < 3 {
    expect picture.is_blank()
  } else if not picture.contains("scaled") {
    expect [picture.count("●"), picture.count("○"), picture.count("?")]
      == [Int(safe), Int(movable), Int(tied)]
  }
}

test "a large parliament keeps its proportions" {
  picture = drawn((35, 9), safe: 3000, movable: 1000, tied: 0)
  expect picture.contains("scaled") and (picture.count("●") - 3 * picture.count("○")).abs() <= 3
}
