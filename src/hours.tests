fn week(text: Str) -> [DayHours; 7]? { Hours.read(text)?.by_weekday }

test "hours are read as a curator writes them" {
  expect week("8") == [8, 8, 8, 8, 8, 8, 8]
  expect week("Tue-Sun 7") == [0, 7, 7, 7, 7, 7, 7]
  expect week("wed-MON 6") == [6, 0, 6, 6, 6, 6, 6]
  expect week("Tue-Thu 7; Fri 10, Sat-Sun 5") == [0, 7, 7, 7, 10, 5, 5]
}

test "anything doubtful is refused" {
  text =
    each("", "25", "-1", "7.5", "10-17", "Mon", "Mon 7;", "Lun 7", "Mon- 7", "Mon-Fri 7; Fri 9")
  expect week(text) is none
}

test "days with the same hours are written as a range" {
  expect "{Hours { by_weekday: [0, 7, 7, 7, 10, 0, 7] }}" == "Tue-Thu 7; Fri 10; Sun 7"
}

test "hours read back as they were written" (hours: Hours) { expect Hours.read("{hours}") == hours }

test "the weekdays are the calendar's" (hours: Hours, day: AnyDay) {
  expect hours.on(day) == hours.by_weekday[days.date(day).weekday() - 1]
}
