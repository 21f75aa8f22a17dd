const minute = Run { first: 0, last: 59 }

fn nearest_to(target: Duration, blocked: [Run]) -> Int? {
  nearest(Moment.epoch() + target, minute, [minute], blocked)
}

test "the nearest free second is found, and the later of two as near" {
  expect nearest_to(30s + 499ms, []) == 30 and nearest_to(30s + 500ms, []) == 31
  expect nearest_to(-1h, []) == 0 and nearest_to(1h, []) == 59

  blocked = [Run { first: 28, last: 35 }, Run { first: 25, last: 27 }, Run { first: 29, last: 30 }]
  expect nearest_to(30s, blocked) == 36 and nearest_to(30s - 1us, blocked) == 24
  expect nearest_to(30s, [minute]) is none
}

test "only a second that's wanted is found" {
  wanted = [Run { first: 50, last: 70 }, Run { first: 31, last: 30 }, Run { first: 2, last: 5 }]
  target = Moment.epoch() + 30s
  expect nearest(target, minute, wanted, []) == 50
  expect nearest(target, minute, wanted, [Run { first: 50, last: 59 }]) == 5
  expect nearest(target, minute, [], []) is none
}
