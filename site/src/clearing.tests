const phone = Rect { x: 0, y: 0, width: 400, height: 900 }

test "a followed beetle is kept in the middle, or as near to it as there's room" {
  card = Rect { x: 180, y: 10, width: 200, height: 230 }
  sheet = Rect { x: 10, y: 470, width: 380, height: 420 }
  expect find(phone, []) == middle and find(phone, [card]) == middle

  // It needs 90 pixels, and the rows that are tried are 18 apart.
  expect find(phone, [card, sheet]) == vec2(0.5, 0.42)
}

test "where nowhere has enough room it takes the most, and where all is covered, the middle" {
  expect find(phone, [Rect { ..phone, x: 80 }]) == vec2(0.1, 0.5)
  expect find(phone, [phone]) == middle
}
