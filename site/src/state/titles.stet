// Returns this title, with a number after it if it's taken. The title gives way to its number, if
// the two together would have more than `longest` characters.
pub fn untaken(title: Str, taken: [Text], longest: Int = Int.max_value()) -> Text {
  claim not taken.has(result)
  claim taken.has("{title}") or result == title

  var numbered = "{title}", number = 1
  while taken.has(numbered) {
    number += 1
    ending = " {number}"
    numbered = shortened(title, longest - ending.size) + ending
  }

  numbered
}

fn shortened(text: Str, count: Int) -> Text {
  if text.char_count() <= count { return text }
  var start = "", room = count - 1
  for char in text.chars {
    if room <= 0 { break }
    start.push_char(char)
    room -= 1
  }

  start + "…"
}

expect untaken("Pit", ["Pit 2"]) == "Pit"
expect untaken("Pit", ["Pit", "Pit 2"]) == "Pit 3"
expect untaken("Fossé", ["Fossé"], longest: 7) == "Fossé 2"
expect untaken("Fossés", ["Fossés", "Foss… 2"], longest: 7) == "Foss… 3"
