test "hunger is what's missing from a full reserve" {
  expect [0, 30, 100, 250].map(reserve => hunger_of(reserve)) == [100, 70, 0, 0]
}

test "a calm beetle's choice runs from the middle to the rim" {
  expect [0, 50, 100].map(hunger => preferred_depth(hunger, 0)) == [100, 60, 20]
}

test "fear sends a hungry beetle deeper" { expect preferred_depth(100, 100) == 45 }
