// The words that are drawn on a screen. SVG can't cut text short by itself, so widths are estimated
// here, in ems of a bold sans-serif.
import unicode
import ./catalog
import ./plan { Panel }

// However narrow a screen is, this much of its name is kept.
const least_room = 3.0

// The font's size is in millimeters. Only the name is cut, so that an overload always shows.
pub fn label(panel: Panel, is_overloaded: Bool, font_size: F64) -> Text {
  warning = if is_overloaded { ": too heavy" } else { "" }
  if catalog.is_ready_made(panel.name) { return "{panel.name}{warning}" }
  room = max(F64(panel.width) / font_size - width_of(warning), least_room)
  "{cut_short(panel.name, room)}{warning}"
}

fn cut_short(name: Str, room: F64) -> Text {
  if width_of(name) <= room { return name }
  var kept = "", used = width_of("…")
  for letter in unicode.graphemes(name) {
    used += letter_width(letter)
    if used > room { break }
    kept.add(letter)
  }

  "{unicode.trim(kept)}…"
}

fn width_of(text: Str) -> F64 {
  var width = 0.0
  for letter in unicode.graphemes(text) { width += letter_width(letter) }
  width
}

fn letter_width(letter: Str) -> F64 {
  if unicode.display_width(letter) > 1 { return 1.2 }
  if "mwMW@%—…".contains(letter) { return 1.0 }
  if " fijlrtI.,:;!'’()-/|".contains(letter) { return 0.35 }
  if unicode.lower(letter) != letter { 0.75 } else { 0.62 }
}
