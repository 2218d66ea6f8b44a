fn designs(size: Int) -> List<Pattern> {
  var rng = random.new(size), found = List<Pattern>()
  for _ in 0..30 {
    if design(size, edit rng) is some(pattern) { found.push(pattern) }
  }

  found
}

// That's no creases, 4 straight lines, 18 ways for four creases, 12 for six and 1 for eight.
expect choices.size == 36

test "most tries give a pattern, and every point in one could fold flat" {
  patterns = designs(each(4, 6, 8))
  expect patterns.size >= 15
  expect patterns.sum(pattern => pattern.points.size) >= 60
  for pattern in patterns {
    for point in pattern.points {
      expect point.wedges.sum() == 8 and point.wedges.size >= 4
      expect flatness.could_fold_flat(point.wedges)
    }
  }
}

test "a pattern looks the same from across the table" {
  for pattern in designs(6) {
    ends = pattern.creases.map(it => (it.from.x, it.from.y, it.to.x, it.to.y))
    for (x1, y1, x2, y2) in ends { expect ends.has((6 - x2, 6 - y2, 6 - x1, 6 - y1)) }
  }
}
