fn bearings_near(unseen: Unseen) -> List<Int> {
  List.filled_by(unseen.bearings, bearing => bearing).filter(bearing => unseen.is_near(bearing))
}

test "a step counts for its nearest bearing, or the clockwise one on a tie" {
  (step, bearing) = each((0, 0), (1, 0), (2, 1), (9, 2), (10, 3), (29, 7), (30, 0), (31, 0))
  var unseen = Unseen(32, 8)
  expect unseen.set(StepSpan { first: step, last: step }, true) == [bearing]
  expect bearings_near(unseen) == [bearing]
}

test "a bearing is near an unseen step until those on both sides of north are seen" {
  var unseen = Unseen(32, 8)
  _ = unseen.set(StepSpan { first: -3, last: 1 }, true)
  expect bearings_near(unseen) == [0, 7]
  _ = unseen.set(StepSpan { first: 29, last: 32 }, false)
  expect bearings_near(unseen) == [0]
  expect unseen.set(StepSpan { first: 1, last: 1 }, false) == [0]
    and bearings_near(unseen).is_empty()
}

test "with more bearings than steps, most are nearest to none" {
  var unseen = Unseen(3, 8)
  _ = unseen.set(StepSpan { first: 0, last: 2 }, true)
  expect bearings_near(unseen) == [0, 3, 5]
}
