// Turns times and text into short labels, and reads numbers as the labels print them.
import time
import unicode

pub fn clock(moment: Moment) -> Text {
  of_day = time.time_of_day(moment)
  "{of_day.hour.zero_pad(2)}:{of_day.minute.zero_pad(2)}:{of_day.second.zero_pad(2)}"
}

pub fn period(start: Moment, end: Moment) -> Text {
  end_date = if time.date(end) == time.date(start) { "" } else { "{time.date(end)} " }
  "{time.date(start)} {clock(start)} to {end_date}{clock(end)} UTC"
}

// Rounds down to the largest unit that there are at least two of.
pub fn duration(length: Duration) -> Text {
  seconds = length.seconds()
  if length < 2s { return "{length.ms()} ms" }
  if length < 2m { return "{seconds} s" }
  if length < 2h { return "{seconds / 60} min" }
  if length < 48h { return "{seconds / 3600} h" }
  "{(seconds / 86_400).with_commas()} days"
}

expect [0.5s, 119s, 2m, 47h, 72h].map(length => duration(length))
  == ["500 ms", "119 s", "2 min", "47 h", "3 days"]

// One that's too large for a Size is read as the largest, which is past the end of any log or text.
pub fn read_number(text: Str) -> Size? {
  groups = text.split(',').list()
  if groups.size > 1 and not (1 <= groups[0].size <= 3 and groups[1..].all(it => it.size == 3)) {
    return none
  }

  groups.join("").bytes.parse_size_clamped()
}

expect ["0", "1000", "119,110", "1,000,000"].filter_map(it => read_number(it))
  == [0, 1000, 119_110, 1_000_000]

expect ["", ",100", "10,00", "1000,000", "1,", "-1", "1.5"].all(it => read_number(it) is none)

// Fits text on one line of this many columns.
pub fn one_line(text: Str, columns: Int) -> Text { unicode.truncate(printable(text), columns) }

expect one_line(" a\n\n b\u{202e}", 9) == "a b\u{fffd}"
expect one_line("日本語の文", 7) == "日本語…"

// A generous guess at the width of bold text that's 13 pixels high, since the viewer chooses the
// font.
pub fn heading_width(text: Str) -> Int {
  text.char_list().sum(letter => match letter {
    ' ' | '.' | '-' | 'f' | 'i' | 'j' | 'l' | 'r' | 't' => 6
    'm' | 'w' | 'M' | 'W' | '@' | '%' => 14
    'a'..='z' | '0'..='9' => 9
    '!'..='~' => 11
    else => [0, 14, 18][unicode.char_width(letter)]
  })
}

// A guess at the width of a name in the legend, which is bold and 12 pixels high. Most names get 8
// pixels a column, which is ample for small letters, but too little for a name of capitals.
pub fn legend_width(name: Str) -> Int {
  at_even_pitch = 8 * unicode.display_width(name)

  // The text is 12/13 the size of a heading, whose guess has about a tenth to spare. The legend
  // doesn't need that, since it leaves a gap after each entry.
  letter_by_letter = heading_width(name) * 5 / 6
  max(at_even_pitch, letter_by_letter)
}

expect ["Ann", "WWW"].map(name => legend_width(name)) == [24, 35]

// Fits each name in this many columns. Those that would then look the same are numbered by their
// places in the list.
pub fn labels(names: [Text], columns: Int) -> List<Text> {
  var uses = Map<Text, Int>()
  for name in names { uses.increment(both_ends(name, columns)) }

  List.filled_by(names.size, i => {
    plain = both_ends(names[i], columns)
    if uses[plain] == 1 { return plain }

    number = " #{i + 1}"
    var label = both_ends(names[i], columns - number.size) + number
    while uses.has(label) { label += number }  // Someone may really have that name.
    label
  })
}

expect labels(["Ann", "Ann ", "Ann #2", "Bo"], 16) == ["Ann #1", "Ann #2 #2", "Ann #2", "Bo"]

// Shortens a name in the middle, since a test's clients tend to differ only in their last letters.
fn both_ends(name: Str, columns: Int) -> Text {
  line = printable(name)
  if unicode.display_width(line) <= columns { return line }
  unicode.truncate(line, columns - columns / 2) + unicode.truncate_start(line, columns / 2, "")
}

// Joins the lines. Controls such as a change of writing direction would affect the words around the
// text, so they're replaced.
fn printable(text: Str) -> Text {
  var line = ""
  for letter in unicode.words(text).join(" ").chars {
    line.push_char(if letter.is_unsafe_to_print() { '\u{fffd}' } else { letter })
  }

  line
}
