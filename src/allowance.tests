fn day(number: Int) -> Moment { Moment.epoch() + 24h * number }

test "a request counts for exactly thirty days" {
  expect not has_room([day(0)], 1, day(30) - 1ms)
  expect has_room([day(0)], 1, day(30))
}

test "a busy member can be asked once their oldest request has aged out" {
  asked = [day(12), day(3), day(7)]
  expect next_opening(asked, 4, day(20)) == day(20)
  expect next_opening(asked, 3, day(20)) == day(33)
}

test "after a limit is lowered, several requests have to age out" {
  asked = [day(3), day(7), day(12)]
  expect next_opening(asked, 2, day(20)) == day(37)
  expect next_opening(asked, 1, day(20)) == day(42)
}

test "requests from the same instant age out together" {
  expect next_opening([day(1), day(1)], each(1, 2), day(1)) == day(31)
}

test "a paused member has no opening, and one who was never asked has one now" {
  expect next_opening([], 0, day(5)) is none
  expect next_opening([], 1, day(5)) == day(5)
}

test "setting the clock back makes no room" {
  expect next_opening([day(100)], 1, day(5)) == day(130)
}

// Day 1 is March 1, so these are the dates of a member who was asked on March 1 and March 5.
test "each place in line counts those ahead of it from when they'd be asked" {
  asked = [day(1), day(5)]
  expect [0, 1, 2, 3, 4].filter_map(ahead => expected_turn(asked, 2, day(10), ahead))
    == [31, 35, 61, 65, 91].map(day)
  expect [0, 1, 2].filter_map(ahead => expected_turn(asked, 1, day(12), ahead))
    == [35, 65, 95].map(day)
  expect [0, 1, 2, 3].filter_map(ahead => expected_turn(asked, 4, day(12), ahead))
    == [12, 12, 31, 35].map(day)
  expect expected_turn(asked, 0, day(12), each(0..3)) is none
}

type SmallLimit = Int where 1 <= it <= 5
type Day = Int where 0 <= it <= 90

// The earlier requests may be unsorted, tied, over the limit or in the future.
test "a line that's served day by day keeps every expected date" (
  earlier: List<Day>,
  limit: SmallLimit,
  start: Day,
) {
  var today: Int = start, served: List<Int> = []
  for ahead in 0..12 {
    while earlier.count(it => today - it < 30) + served.count(it => today - it < 30) >= limit {
      today += 1
    }

    expect expected_turn(earlier.map(it => day(it)), limit, day(start), ahead) == day(today)
    served.push(today)
  }
}
