test resume_after {
  0 => 0
  5 => 6
  6 => 6
}

test pause_ended_by {
  0 => none
  5 => none
  6 => 5
}

test "a pause goes by its date, unless that wouldn't put it above the resume of the highest" {
  highest = each(5, 6)
  expect pause_after(highest, Moment.from_ms(1000)) == 2001
  expect pause_after(highest, Moment.from_ms(each(-1000, 0, 3))) == 7
}
