const eye = Eye { top: 20, bottom: 32 }

fn Tip.heights(self, axis: Int) -> List<Int> { @fibers.map(fiber => fiber.height(axis)).sorted() }

test "a fresh tip is six fibers side by side" {
  expect Tip.fresh().heights(10) == [7, 8, 9, 10, 11, 12]
  expect Tip.fresh().width() == 6
}

test "a tip that just clears either rim goes through untouched" {
  var tip = Tip.fresh()
  expect tip.push_at(eye, each(23..=29)) == 0 and tip == Tip.fresh()
}

test "one fiber on the top rim is a miss, and only that one bends and splits" {
  var tip = Tip.fresh()
  expect tip.push_at(eye, 22) == 1
  expect tip.heights(22) == [13, 15, 20, 21, 22, 23, 24]
}

test "two fibers on the bottom rim bend downward" {
  var tip = Tip.fresh()
  expect tip.push_at(eye, 31) == 2
  expect tip.heights(31) == [28, 29, 30, 31, 35, 37, 39]
}

test "a thread that runs straight into metal splays both ways" {
  var tip = Tip.fresh()
  expect tip.push_at(eye, each(5, 60)) == 6
  expect tip.width() == 16 and tip.fibers.size == 7
}

test "after a miss, the aim that would have worked is a miss too" {
  var tip = Tip.fresh()
  _ = tip.push_at(eye, 22)
  expect tip.push_at(eye, 23) == 2
}

test "each twist gathers the bent fibers by two dots" {
  var tip = Tip.fresh()
  _ = tip.push_at(eye, 22)
  tip.gather()
  expect tip.heights(22) == [15, 17, 20, 21, 22, 23, 24]
  tip.gather()
  expect tip.heights(22) == [17, 19, 20, 21, 22, 23, 24]
  tip.gather()
  expect tip.heights(22) == [18, 19, 20, 21, 22, 23, 24] and not tip.has_bent_fibers()
}

test "a tip that's fully twisted is one dot wide for each fiber" (axes: List<needles.Height>) {
  var tip = Tip.fresh()
  for axis in axes { _ = tip.push_at(eye, axis) }
  while tip.has_bent_fibers() { tip.gather() }
  expect tip.width() == tip.fibers.size
}

test "the fiber that splits is the one that reaches farthest, whatever its lane" {
  var tip = Tip.fresh()
  _ = tip.push_at(eye, 22)
  while tip.has_bent_fibers() { tip.gather() }
  expect tip.push_at(eye, 30) == 1

  // Each side now has four lanes, but only the lower side is bent.
  expect tip.push_at(eye, 60) == 8
  expect tip.fibers.last() == Fiber { side: :lower, lane: 4, bend: 11 }
}

test "if both sides reach as far, the older fiber splits" {
  var tip = Tip.fresh()
  _ = tip.push_at(eye, each(5, 60))
  expect tip.fibers.last() == Fiber { side: :upper, lane: 3, bend: 5 }
}

test "however often one side hits the rim, the other stays as it was" {
  (side, axis) = each((Side.upper, 22), (Side.lower, 30))
  var tip = Tip.fresh()
  for _ in 0..10 { expect tip.push_at(eye, axis) > 0 }
  expect tip.fibers.filter(fiber => fiber.side != side)
    == Tip.fresh().fibers.filter(fiber => fiber.side != side)
}

test "a tip that's fully twisted fits an eye with a dot for each fiber, and no smaller one" {
  var tip = Tip.fresh()
  for axis in [each(22, 30), each(22, 30), each(22, 30)] { _ = tip.push_at(eye, axis) }
  while tip.has_bent_fibers() { tip.gather() }

  (size, ways_through) = each((8, 0), (9, 1))
  snug = Eye { top: 30, bottom: 30 + size }
  var found = 0
  for axis in 0..needles.view_height {
    var probe = copy tip
    if probe.push_at(snug, axis) == 0 { found += 1 }
  }

  expect tip.fibers.size == 9 and found == ways_through
}
