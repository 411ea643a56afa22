expect written(0) == "0:00"
expect written(185) == "3:05"
expect written(hour) == "60:00"

expect spoken(1) == "1 second"
expect spoken(65) == "1 minute 5 seconds"
expect spoken(120) == "2 minutes"

test "every time that the page writes reads back" {
  for seconds in 0..=2 * hour {
    expect read_length(written(seconds)) == seconds
    expect read_clock(written(seconds)) == seconds
  }
}

test "a time can be typed on any keyboard" {
  expect read_clock(each("56:20", "56.20", "56,20", "56 20", "5620", " 56:20 ")) == 3380
  expect read_length(each("0:45", ":45", "00.45", "45")) == 45
}

test "neither a leading zero nor spaces around it change a time" {
  separator = each(":", ".", ",", " ")
  for seconds in 0..=hour {
    typed = " {(seconds / 60).zero_pad(2)}{separator}{(seconds % 60).zero_pad(2)} "
    expect read_clock(typed) == seconds and read_length(typed) == seconds
  }

  expect read_clock(" 5615 ") == 3375 and read_length(" 095 ") == 95
}

test "a bare length is a number of seconds up to 99, and from 100 isn't read" {
  for number in 0..100 {
    expect read_length("{number}") == number and read_length(number.zero_pad(4)) == number
  }

  for number in 100..=10_000 {
    expect read_length("{number}") is none and read_length(number.zero_pad(4)) is none
  }
}

test "seconds past 59 are taken at their word" { expect read_clock("56:75") == read_clock("57:15") }

test "what could mean two things, or nothing, isn't read" {
  text =
    each("", " ", "soon", "1.5", "1:", "-1:30", "1:-3", "1:300", "1:2:3", "99999999999999999999")
  expect read_length(text) is none
  expect read_clock(text) is none
  expect read_clock("56") is none
}
