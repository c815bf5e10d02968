test "a wave takes its even share each day, and catches up after a day with too little room" {
  var progress = Progress(10, 4)
  expect progress.next_day(9) == 3 and not progress.is_behind()
  expect progress.next_day(1) == 1 and progress.is_behind()
  expect progress.next_day(9) == 4 and not progress.is_behind()
  expect progress.next_day(1) == 1 and progress.is_behind()
}
