const tower = Building { kind: :tower, width: 24, height: 60, depth: 18 }

test "every notch of every dial can be set, and moves no other dial" {
  dial = each(Dial.all)
  for notch in 0..=(dial.high - dial.low) / dial.step {
    value = dial.low + notch * dial.step
    turned = tower.turned(dial, value)
    expect turned.reading(dial) == value
    expect Dial.all.all(other => other == dial or turned.reading(other) == tower.reading(other))
  }
}

test "a dial stops at its nearest notch" {
  expect [-500, -5, -1, 2, 500].map(value => Dial.position.nearest(value)) == [-81, -6, 0, 3, 81]
}
