// The lemmas that show that a time is written back as it was read.
part of stamps

proof fn date_is_its_digits(text: [u8], date: time.Date) {
  require text.size == 10, time.parsed_date(text) == date
  claim text == date_text(date)

  two_digits(date.month)
  two_digits(date.day)
}

proof fn clock_is_its_digits(text: [u8], clock: time.TimeOfDay) {
  require text.size == 8, time.TimeOfDay.parse(text) == clock
  claim clock.ms == 0 and text == clock_text((clock.hour * 60 + clock.minute) * 60 + clock.second)

  two_digits(clock.hour)
  two_digits(clock.minute)
  two_digits(clock.second)
}

proof fn two_digits(number: Int) {
  require 0 <= number < 100
  claim digits_of(number, 2) == [u8(number / 10 + 48), u8(number % 10 + 48)]
}

proof fn zeros_follow_digits(number: Int, count: Int, zeros: Int) {
  require number >= 0, count >= 0, zeros >= 0
  claim digits_of(number * 10.power(zeros), count + zeros)[..count] == digits_of(number, count)

  if zeros > 0 { zeros_follow_digits(number, count, zeros - 1) }
}
