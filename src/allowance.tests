fn day(number: Int) -> Moment { Moment.epoch() + 24h * number }

test "a request counts for exactly thirty days" {
  expect not has_room([day(0)], 1, day(30) - 1ms)
  expect has_room([day(0)], 1, day(30))
}

test "a busy member can be asked once their oldest request has aged out" {
  asked = [day(12), day(3), day(7)]
  expect next_opening(asked, 4, day(20)) == day(20)
  expect next_opening(asked, 3, day(20)) == day(33)
}

test "after a limit is lowered, several requests have to age out" {
  asked = [day(3), day(7), day(12)]
  expect next_opening(asked, 2, day(20)) == day(37)
  expect next_opening(asked, 1, day(20)) == day(42)
}

test "requests from the same instant age out together" {
  expect next_opening([day(1), day(1)], each(1, 2), day(1)) == day(31)
}

test "a paused member has no opening, and one who was never asked has one now" {
  expect next_opening([], 0, day(5)) is none
  expect next_opening([], 1, day(5)) == day(5)
}

test "setting the clock back makes no room" {
  expect next_opening([day(100)], 1, day(5)) == day(130)
}
