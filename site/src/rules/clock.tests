test "a bell in the afternoon makes noon later, and one in the morning makes it earlier" {
  expect nudged(720, 840, :great) == 780
  expect nudged(720, 600, :great) == 660
  expect nudged(720, 840, :small) == 750
}

test "the nearer noon may be across the valley's midnight" {
  expect nudged(1400, 80, :great) == 20
  expect nudged(20, 1340, :great) == 1400
}

test "a nudge is largest at six o'clock, and is nothing at noon and at midnight" {
  expect nudged(720, 1080, :great) == 900
  expect nudged(720, 1380, :great) == 750
  expect nudged(720, 0, :great) == 720
  expect nudged(720, 720, :great) == 720
}

test "noons are measured by the shortest stretch that holds them" {
  expect span_of([900, 600, 700]) == Span { start: 600, length: 300 }
  expect span_of([10, 1430, 0]) == Span { start: 1430, length: 20 }
  expect span_of([0, 480, 960]).length == 960
  expect span_of([300, 300]).length == 0
  expect span_of([]).length == 0
}
