test "night is darker and bluer than day, but isn't black" {
  (day, night) = (Daylight.at(0), Daylight.at(170))
  expect 0.1 < night.direct.g < day.direct.g / 4
  expect night.direct.b > night.direct.r and day.direct.r > day.direct.b
  expect (day.night, night.night) == (0, 1)
}

test "the light never jumps, even from one day to the next" {
  for second in 0..620 {
    (now, soon) = (Daylight.at(F32(second)), Daylight.at(F32(second + 1)))
    expect (now.direct.r - soon.direct.r).abs() < 0.08
      and (now.toward - soon.toward).length() < 0.02
  }
}
