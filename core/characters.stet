// Says which characters are separators, and which are round brackets, in any text or pattern.

import unicode
import ./layout { Gap }

// Whether a character only sets digits apart, and means nothing to someone who is dialing.
pub fn is_separator(char: Char) -> Bool {
  char.is_space()
    or is_opening(char)
    or is_closing(char)
    or char is '.' | '/' | '·' | '−' | '~'
    or unicode.category(char) is :dash_punctuation | :format
}

// Whether a text between digits means something, as " ext. " or "#" does.
pub fn is_mark(text: Str) -> Bool { text.chars.any(char => not is_separator(char)) }

pub fn without_separators(text: Str) -> Text {
  Text.from_chars(text.char_list().filter(char => not is_separator(char)))
}

// A round bracket means the same in either width.
pub fn is_opening(char: Char) -> Bool { char is '(' | '（' }
pub fn is_closing(char: Char) -> Bool { char is ')' | '）' }

// These go by the same brackets, but search a text's bytes, which is quicker than decoding it.
pub fn has_opening(text: Str) -> Bool { text.has('(') or text.contains("（") }
pub fn has_closing(text: Str) -> Bool { text.has(')') or text.contains("）") }
pub fn with_ascii_brackets(text: Str) -> Text { text.replace("（", "(").replace("）", ")") }

// Returns a text's opening brackets, each in its own width.
pub fn openings_in(text: Str) -> Gap {
  var found = ""
  for char in text.chars {
    // Adding a literal shows that there's no digit, with no test at run time.
    if char == '(' { found.add("(") } else if char == '（' { found.add("（") }
  }

  found
}
