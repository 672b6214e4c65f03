// Where things go on the record's chart. Across, a unit is a second, from 0 at the oldest point.
// Down, it runs from 0 at 100% to 100 at 0%.
import ./pond { steps_a_second }
import ./record { Change, Point, seconds_charted }

pub table Line | label: Str {
  rim          | "Hunger at the rim"
  middle       | "Hunger in the middle"
  dyed         | "Share of dyed at the rim"
}

// A letter of the chart's text is at most about this wide.
const letter_width = 9

// `x` is the moment that's marked, and `center` is the middle of its text. Row 0 is next to the
// plot.
pub data Label { text: Text, x: Int, center: Int, row: Size }

fn Line.value_at(self, point: Point) -> Int? {
  match self {
    :rim => point.rim
    :middle => point.middle
    :dyed => point.dyed
  }
}

// An SVG path. Each stretch begins with a stroke of no length, so that a lone point shows as a dot.
pub fn Line.path(self, points: [Point]) -> Text {
  var path = ""
  for x, point in points {
    y = 100 - (@value_at(point) else continue)
    is_joined = x > 0
      and @value_at(points[x - 1]) is not none
      and (self != :dyed or points[x - 1].washes == point.washes)
    path.add(if is_joined { "L{x} {y}" } else { "M{x} {y}h0" })
  }

  path
}

// Each whole minute on the chart, with its place.
pub fn minutes(first_second: Size) -> List<(Int, Int)> {
  var all = List<(Int, Int)>()
  for minute in first_second.ceil_div(60)..=(first_second + seconds_charted) / 60 {
    all.push((minute, minute * 60 - first_second))
  }

  all
}

// Each label takes the first row where it's clear of the others, so none is ever hidden.
pub fn labels(changes: [Change], first_second: Size) -> List<Label> {
  var all = List<Label>(), row_ends = List<Int>()
  for change in changes {
    (text, x) = (change.setting.label(), change.step / steps_a_second - first_second)
    half = text.size * letter_width / 2

    // A label may overhang the right of the plot a little, but the scale is at its left.
    center = x.clamp(half - 4, seconds_charted - half / 2)
    row = row_ends.find_where(end => end <= center - half) else row_ends.size
    if row == row_ends.size { row_ends.push(0) }
    row_ends[row] = center + half
    all.push(Label { text, x, center, row })
  }

  all
}
