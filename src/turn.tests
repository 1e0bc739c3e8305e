const ten_past = Moment.from_seconds(600)

test "an earlier time, or none, is out of turn, and an equal one isn't" {
  expect objection(each(none, 6), 7, ten_past) == :superseded(7)
  expect objection(each(7, 8), 7, ten_past) is none
  expect objection(each(none, -5), none, ten_past) is none
}

test "a time may be five minutes ahead of the clock, and no more" {
  remembered: IssueTime? = each(none, 7, 900)
  expect objection(900, remembered, ten_past) is none
  expect objection(900, remembered, ten_past - 1us) == :ahead_of_clock
  expect objection(901, remembered, ten_past) == :ahead_of_clock
}

test "a time that's both earlier and ahead of the clock is called earlier" {
  expect objection(6000, 6001, ten_past) == :superseded(6001)
}
