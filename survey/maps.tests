test "a map of each size can be drawn, and the same seed draws the same one" {
  set_time_limit(120s)
  size = each(3..=7)
  maps = [1, 1].map(seed => {
    var rng = random.new(seed)
    loop {
      if draw(edit rng, size, most_hidden: 2) is some(valley) { return valley }
    }
  })

  expect maps[0].villages.size == size and maps[0] == maps[1]
}
