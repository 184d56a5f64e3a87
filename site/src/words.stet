// How times and long names are written.
import ./record { tenths_a_second }

// As in "12.3".
pub fn tenths(time: Int) -> Text { "{time / tenths_a_second}.{time % tenths_a_second}" }

// As in "12.3 s".
pub fn seconds(time: Int) -> Text { "{tenths(time)} s" }

expect [seconds(0), seconds(9), seconds(1203)] == ["0.0 s", "0.9 s", "120.3 s"]

// Text in a drawing doesn't wrap, so a long name is cut to this many characters.
pub fn shortened(name: Str, most: Size) -> Text {
  if name.char_count() <= most { return name }

  var start = ""
  for char in name.chars {
    if start.char_count() + 1 < most { start.push_char(char) }
  }

  "{start.trim()}…"
}

expect [shortened("Zoë Hall", 8), shortened("Zoë Halls", 8)] == ["Zoë Hall", "Zoë Hal…"]
