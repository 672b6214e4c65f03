import ./conditions { Setting }

fn point(rim: Int?, dyed: Int?, washes: Size = 0) -> Point {
  Point { second: 0, rim, middle: 25, dyed, washes }
}

test "a line has a gap where there's nobody to measure" {
  points = [point(100, none), point(70, none), point(none, 10), point(0, none)]
  expect Line.rim.path(points) == "M0 0h0L1 30M3 100h0"
  expect Line.middle.path(points) == "M0 75h0L1 75L2 75L3 75"
  expect Line.dyed.path(points) == "M2 90h0"
  expect Line.dyed.path(points[..2]) == ""
}

test "the dyed line stops at a wash, even if another group is dyed within the second" {
  points = [point(50, 80), point(50, 90), point(50, 5, washes: 1), point(50, 10, washes: 1)]
  expect Line.dyed.path(points) == "M0 20h0L1 10M2 95h0L3 90"
  expect Line.rim.path(points) == "M0 50h0L1 50L2 50L3 50"
}

expect minutes(0) == [(0, 0), (1, 60), (2, 120), (3, 180), (4, 240), (5, 300)]
expect minutes(125) == [(3, 55), (4, 115), (5, 175), (6, 235), (7, 295)]

test "every change has a label at its moment, and no two overlap" (choices: List<(u8, Setting)>) {
  var step = 6000, changes = List<Change>()
  for (gap, setting) in choices {
    step = min(step + Int(gap) * 20, 24_059)
    changes.push(Change { step, setting })
  }

  all = labels(changes, 100)
  expect all.map(label => (label.text, label.x))
    == changes.map(change => (change.setting.label(), change.step / 60 - 100))
  for k, label in all {
    expect all[..k].all(
      other => other.row != label.row
        or label.center - other.center >= (label.text.size + other.text.size) * 4
    )
  }
}
