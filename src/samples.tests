test "a day starts with the heating, and stays in order" (number: u16) {
  lines = day_of_log(number).utf8_lossy().lines().map(line => Text(line))
  expect lines[0].ends_with("T06:00:00 heating on")
  expect lines.map(line => Text(line[..19])).is_sorted()
}
