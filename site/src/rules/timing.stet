// Every time in the drill is a whole number of seconds. A time on the clock counts from the start
// of the show's hour, so the news is at 60:00.
part proofs/timing

pub const hour = 3600

// Writes a length or a time on the clock, such as "3:05" or "56:20".
pub fn written(seconds: Int) -> Text { "{seconds / 60}:{(seconds % 60).zero_pad(2)}" }

// Writes a length as it would be said, such as "1 minute 5 seconds".
pub fn spoken(seconds: Int) -> Text {
  whole = (seconds / 60).with_noun("minute", "minutes")
  rest = (seconds % 60).with_noun("second", "seconds")
  if seconds < 60 { rest } else if seconds % 60 == 0 { whole } else { "{whole} {rest}" }
}

// Reads a length such as "1:35", or a bare number of seconds such as "95". It doesn't guess
// whether "218" is 2:18 or 3:38.
pub fn read_length(text: Str) -> Int? {
  // Bare digits are read only if they mean the same as seconds, and as minutes and seconds.
  claim if text.trim().parse_digits(10) is some(digits) and result is some(seconds) {
    seconds == digits and seconds == digits / 100 * 60 + digits % 100
  }

  number = read_number(text.trim()) else return read_minutes_and_seconds(text)
  if number < 100 { number } else { none }
}

pub fn is_bare_number(text: Str) -> Bool {
  not text.is_blank() and text.trim().bytes.all(c => c.is_digit())
}

// Reads a time on the clock such as "56:20", or its four digits alone.
pub fn read_clock(text: Str) -> Int? {
  digits = read_number(text.trim()) else return read_minutes_and_seconds(text)
  if text.trim().size != 4 { return none }
  digits / 100 * 60 + digits % 100
}

// A phone's number pad has no colon, so a point, a comma or a space will do. The seconds may run
// up to 99, because "56:75" is just what someone with a hundred-second minute would write.
fn read_minutes_and_seconds(text: Str) -> Int? {
  tidied = text.trim().replace(".", ":").replace(",", ":").replace(" ", ":")
  (minutes, some(seconds)) = tidied.cut(':') else return none
  if seconds.size != 2 { return none }
  whole = if minutes.is_empty() { 0 } else { try read_number(minutes) }
  whole * 60 + (try read_number(seconds))
}

fn read_number(text: Str) -> Int? {
  if text.size > 4 { return none }
  text.parse_digits(10)
}

// Every time that the page writes can be typed back in, as a time on the clock or as a length.
pub proof fn reads_what_is_written(seconds: Int) {
  require 0 <= seconds < 100 * 60

  claim read_clock(written(seconds)) == seconds
  claim read_length(written(seconds)) == seconds
}

// Such as "56:15", "56.15" and "1:35".
pub proof fn reads_minutes_and_seconds(minutes: Int, separator: Str, seconds: Int) {
  require 0 <= minutes < 100 and 0 <= seconds < 100
  require separator is ":" | "." | "," | " "

  claim read_clock("{minutes}{separator}{seconds.zero_pad(2)}") == minutes * 60 + seconds
  claim read_length("{minutes}{separator}{seconds.zero_pad(2)}") == minutes * 60 + seconds

  spec left = decimal(minutes)
  spec right = zero_padded(seconds, 2)
  number_reads_back(minutes, 0)
  number_reads_back(seconds, 2)
  prove separator.bytes == [separator[0]]
  tidies_to_a_colon(left, separator[0], right)
}

// Such as "5615" on the clock, and "95" for a length.
pub proof fn reads_bare_digits(number: Int) {
  require 0 <= number < 10_000

  claim read_clock(number.zero_pad(4)) == number / 100 * 60 + number % 100
  claim if number < 100 { read_length("{number}") == number }

  number_reads_back(number, 4)
}
