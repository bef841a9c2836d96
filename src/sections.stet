// Splits a schedule file into sections, each of which is a heading and the settings below it.
import unicode

// A mistake in the file. It has no line number if something is missing from the file as a whole.
pub data Mistake { line_number: Int?, reason: Text }

// A line's first word is its keyword, and the rest are its values, up to any comment.
// `first_comment_word` has its #, and is kept because it may be a value that a space has cut off.
pub data Line { number: Int, keyword: Text, values: List<Text>, first_comment_word: Text = "" }

pub data Section { heading: Line, settings: List<Line> = [] }

const headings: [Str; 4] = ["year", "zone", "job", "resource"]

pub fn split(input: [u8]) -> List<Section> {
  var sections = List<Section>(), number = 0
  for bytes in (input.strip_prefix("\u{feff}") else input).split('\n') {
    number += 1
    line = read_line(number, bytes) else continue
    if headings.has(line.keyword) {
      sections.push(Section { heading: line })
    } else {
      edit section = sections.last() else fail line.mistake(
        "expected 'year', 'zone', 'job' or 'resource', but found '{line.keyword}'"
      )
      section.settings.push(line)
    }
  }

  sections
}

// Returns none for a line that's blank or only a comment. A # inside a word, as in fri#2, doesn't
// begin a comment.
fn read_line(number: Int, bytes: [u8]) -> Line? {
  text = bytes.utf8() else fail Mistake { line_number: number, reason: "the line isn't UTF-8" }
  if unicode.trim(text).char_list().any(is_line_break) {
    fail Mistake {
      line_number: number,
      reason: "the line has a line break in it that isn't LF or CR LF",
    }
  }

  var words = List<Text>(), first_comment_word = ""
  for word in unicode.words(text) {
    if word.starts_with("#") {
      first_comment_word = word
      break
    }

    if word.char_list().any(char => char.is_unsafe_to_print()) {
      fail Mistake { line_number: number, reason: "the line has a control character" }
    }

    words.push(word)
  }

  Line { number, keyword: try words.first(), values: copy words[1..], first_comment_word }
}

// Only some editors start a new line at these, so there's no telling whether one ends a comment.
fn is_line_break(char: Char) -> Bool {
  char is '\u{b}' | '\u{c}' | '\r' | '\u{85}' | '\u{2028}' | '\u{2029}'
}

pub fn Line.mistake(self, reason: Str) -> Mistake { Mistake { line_number: @number, reason } }

pub fn Line.unlike(self, example: Str) -> Mistake { @mistake("expected a line like '{example}'") }

pub fn Section.name(self) -> Text {
  [name] = @heading.values else fail @heading.mistake("a {@heading.keyword} needs a one-word name")
  name
}

// Refuses any other setting, since one that's misspelled would otherwise go unchecked.
pub fn Section.allow_only(self, keywords: [Str]) {
  if @settings.first_where(line => not keywords.has(line.keyword)) is some(line) {
    hint = if keywords.is_empty() { "" } else { " (it has {keywords.join(", ")})" }
    fail line.mistake("'{line.keyword}' isn't a setting of a {@heading.keyword}{hint}")
  }
}

pub fn Section.repeated(self, keyword: Str) -> List<Line> {
  @settings.filter(line => line.keyword == keyword)
}

pub fn Section.optional(self, keyword: Str) -> Line? {
  lines = @repeated(keyword)
  if lines.get(1) is some(second) { fail second.mistake("'{keyword}' is given twice") }
  try lines.first()
}

pub fn Section.required(self, keyword: Str) -> Line {
  @optional(keyword)
    else fail @heading.mistake("{@heading.keyword} {@name()} has no '{keyword}' line")
}
