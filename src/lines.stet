// Splits a case file into its lines, and a line into its keyword and the rest.
import printf
import unicode
import ./figures { Idle, Mistake }
import ./lawsuit { Source }

// What's wrong with a case file. `line` is none if something is missing from the whole file.
pub data Problem { line: Int?, message: Text, idle: Idle? = none }

// Some editors show these as the end of a line and others don't, so neither reading is safe.
fn is_odd_break(char: Char) -> Bool {
  char is '\r' | '\u{b}' | '\u{c}' | '\u{85}' | '\u{2028}' | '\u{2029}'
}

// The lines that say something, with single spaces and no comments. Control characters are
// replaced here, so that all text from the file is safe to print.
pub fn split(text: Str) -> List<Source> {
  var found = List<Source>()
  for index, line in text.trim_prefix("\u{feff}").lines() {
    if unicode.trim(line).char_list().any(is_odd_break) {
      fail Problem {
        line: index + 1,
        message: "this has an unusual line break in it: type an ordinary one there",
      }
    }

    words = line.words().list()

    // Within a line only a # by itself starts a comment, so a title can have "#12".
    end = if line.trim_start().starts_with("#") { 0 } else { words.find("#") else words.size }
    if end > 0 {
      found.push(Source {
        line: index + 1,
        text: printf.replace_control_chars(words[..end].join(" ")),
      })
    }
  }

  found
}

// What follows `keyword`, if `text` starts with those whole words in any case.
pub fn after(text: Str, keyword: Str) -> Str? {
  from text

  if not text.first_bytes(keyword.size).equals_no_case_ascii(keyword) { return none }
  rest = text[keyword.size..]
  if rest.is_empty() { rest } else { rest.strip_prefix(" ") }
}

// Runs `read`, and blames its mistake on the line.
pub fn at_line(source: Source, read: fn() fails Mistake) {
  read() catch mistake {
    fail Problem { line: source.line, message: mistake.message, idle: mistake.idle }
  }
}

test "comments, blank lines and extra spaces are dropped" {
  found = split("\u{feff}# note\r\n\r\n\tcase  Roe #12 # why\r\n  #x\noffer\u{1b}")
  expect found
    == [Source { line: 3, text: "case Roe #12" }, Source { line: 5, text: "offer\u{fffd}" }]
}

expect after("Go to trial", "go to") == "trial"
expect after("end", "end") == ""
expect after("ending", "end") is none
expect after("ené", "end") is none
