// Turns times and text into short labels.
import time
import unicode

pub fn clock(moment: Moment) -> Text {
  of_day = time.time_of_day(moment)
  "{of_day.hour.zero_pad(2)}:{of_day.minute.zero_pad(2)}:{of_day.second.zero_pad(2)}"
}

pub fn period(start: Moment, end: Moment) -> Text {
  end_date = if time.date(end) == time.date(start) { "" } else { "{time.date(end)} " }
  "{time.date(start)} {clock(start)} to {end_date}{clock(end)} UTC"
}

// Rounds down to the largest unit that there are at least two of.
pub fn duration(length: Duration) -> Text {
  seconds = length.seconds()
  if length < 2s { return "{length.ms()} ms" }
  if length < 2m { return "{seconds} s" }
  if length < 2h { return "{seconds / 60} min" }
  if length < 48h { return "{seconds / 3600} h" }
  "{(seconds / 86_400).with_commas()} days"
}

expect [0.5s, 119s, 2m, 47h, 72h].map(length => duration(length))
  == ["500 ms", "119 s", "2 min", "47 h", "3 days"]

// Fits text on one line of this many columns. Controls such as a change of writing direction would
// affect the words around it, so they're replaced.
pub fn one_line(text: Str, columns: Int) -> Text {
  var line = ""
  for letter in unicode.words(text).join(" ").chars {
    line.push_char(if letter.is_unsafe_to_print() { '\u{fffd}' } else { letter })
  }

  unicode.truncate(line, columns)
}

expect one_line(" a\n\n b\u{202e}", 9) == "a b\u{fffd}"
expect one_line("日本語の文", 7) == "日本語…"
