// Writes times and lengths, for the page and for the exports.

// A length, or a time in the reel, such as "4:05".
pub fn clock(seconds: Int) -> Text {
  claim if seconds >= 0 { read_clock(result) == some(seconds) }

  "{seconds / 60}:{(seconds % 60).zero_pad(2)}"
}

// A time in the recording, such as "01:04:05".
pub fn timecode(seconds: Int) -> Text {
  claim if seconds >= 0 { read_timecode(result) == some(seconds) }

  (hours, minutes) = (seconds / 3600, seconds / 60 % 60)
  "{hours.zero_pad(2)}:{minutes.zero_pad(2)}:{(seconds % 60).zero_pad(2)}"
}

// How someone who's handed one of those would read it.
pub spec fn read_clock(text: [u8]) -> Int? {
  (first, some(rest)) = text.cut(':') else return none
  (minutes, seconds) = (try parsed_int(first), try parsed_int(rest))
  if minutes >= 0 and 0 <= seconds < 60 { 60 * minutes + seconds } else { none }
}

pub spec fn read_timecode(text: [u8]) -> Int? {
  (first, some(rest)) = text.cut(':') else return none
  (hours, seconds) = (try parsed_int(first), try read_clock(rest))
  if hours >= 0 and seconds < 3600 { 3600 * hours + seconds } else { none }
}

pub fn duration(seconds: Int) -> Text {
  if seconds < 60 { "{seconds}s" } else { clock(seconds) }
}
