// Reads the note at the end of a text, and says which plan it's for.

import unicode
import ./characters {
  has_closing, is_closing, is_mark, is_opening, is_separator, with_ascii_brackets,
}
import ./country { Country }
import ./layout { Digits }
import ./plan { PlanProblem }
import ./wording { Wording, default_wording }

pub type NoteReader {
  // The country code for each note that `format` can write, with the space before it. Its words
  // alone may not say: "(AUS)" is US in the wording "A%", and AU in "%S".
  pub readonly codes: Map<Text, Digits>,
  // The default wording and the plans' own, once each.
  wordings: List<Wording>,
}

pub fn NoteReader.new() -> NoteReader { NoteReader { codes: Map(), wordings: [default_wording] } }

// What comes before a note, and the plan that the note is for.
pub data Noted { before: Str, home: read Country }

// Returns none unless the text ends with a note for one of these countries.
pub fn NoteReader.cut(self, text: Str, countries: [Country]) -> Noted? {
  from text, countries

  claim if result is some(noted) { countries.has(noted.home) }

  // A note that `format` writes leads to the plan that it's written for.
  claim every home in countries {
    (written, last) = split_after_digits(text)
    if last.ends_with(")") and @codes.get(last) == home.code {
      result is some(noted) and noted.before == written and noted.home.code == home.code
    }
  }

  (number, ending) = split_after_digits(text)
  if not has_closing(ending) { return none }

  // First, it may be just as `format` writes it.
  if @look_up(ending, countries) is some(home) { return Noted { before: number, home } }

  // Second, it may differ only in its own brackets' width and in the separators before them.
  if between_brackets(ending) is some((size, inside))
      and @look_up(" ({inside})", countries) is some(home) {
    return Noted { before: text.first_bytes(text.size - size), home }
  }

  // Only then do its words count, since they could mean more than one plan.
  @search_wordings(text, countries)
}

// Splits a text after its last digit, which is where `format` starts a note.
pub fn split_after_digits(text: Str) -> (Str, Str) {
  claim text.bytes == result.0.bytes + result.1.bytes
  claim result.0.bytes.last() is not some(last) or last.is_digit()
  claim every byte in result.1.bytes { not byte.is_digit() }

  last = text.bytes.find_last_where(byte => byte.is_digit()) else return ("", text)
  (text[..last + 1], text[last + 1..])
}

// Returns the plan that `format` writes exactly this note for.
fn NoteReader.look_up(self, note: Str, countries: [Country]) -> read Country? {
  from countries

  code = try @codes.get(note)
  countries.first_where(country => country.code == code)
}

// If an ending is separators and then something in brackets, returns its size from the opening
// bracket on, and what the brackets hold.
fn between_brackets(ending: Str) -> (Int, Str)? {
  var inside = ending
  while inside.next_char() is some(char) and is_separator(char) {
    if not is_opening(char) { continue }
    size = char.utf8_size() + inside.size
    return if is_closing(try inside.next_back()) { (size, inside) } else { none }
  }

  none
}

// Tries the end of a text in every wording. Those that fit have to agree on the plan.
fn NoteReader.search_wordings(self, text: Str, countries: [Country]) -> Noted? {
  from text, countries

  claim if result is some(noted) { countries.has(noted.home) }

  plain = with_ascii_brackets(text)

  // How many characters come before the note, and its plan.
  var found: (Int, read Country)? = none
  for wording in @wordings {
    (before, regions) = cut_in_wording(plain, wording) else continue
    home =
      countries.first_where(each => regions.all(region => each.has_region(region))) else continue
    start = before.char_count()
    if found is some((earlier, other)) {
      // Asking again is better than saving a stranger's number.
      if other.code != home.code { return none }

      // A note that has brackets of its own can end like a shorter one.
      if earlier <= start { continue }
    }

    found = (start, home)
  }

  (start, home) = try found
  Noted { before: text.first_chars(start), home }
}

// If a text ends with a note in this wording, apart from separators, returns what comes before it
// and its regions, which may be any words. The text's brackets must be ASCII.
fn cut_in_wording(text: Str, wording: Wording) -> (Str, List<Str>)? {
  from text

  // The note's brackets lie outside the wording's own, which needn't be in pairs.
  var before = text
  for _ in 0..=wording.count(is_opening) { before = before[..try before.find_last('(')] }

  opened = try text.last_bytes(text.size - before.size).strip_prefix("(")
  var after = opened
  for _ in 0..=wording.count(is_closing) { after = try after.cut(')').1 }
  inside = try opened.first_bytes(opened.size - after.size).strip_suffix(")")

  listed = try strip_words(try strip_words(inside, wording.before, :start), wording.after, :end)
  if is_mark(after) { return none }
  (before, listed.split(',').map(region => unicode.trim(region)))
}

type Side = start | end

// Takes words off one side of a text, in either case. Spaces may come before a word but not inside
// it, and the text only needs one that parts the words from the rest.
fn strip_words(text: Str, words: Str, side: Side) -> Str? {
  from text

  var rest = text, wanted = words, is_between_words = true
  while next_from(side, edit wanted) is some(char) {
    if not char.is_space() {
      var found = try next_from(side, edit rest)
      while is_between_words and found.is_space() { found = try next_from(side, edit rest) }
      if folded(found) != folded(char) { return none }
    }

    is_between_words = char.is_space()
  }

  needs_space = is_between_words and rest.size < text.size
  if needs_space and not (try next_from(side, edit rest)).is_space() { return none }
  rest
}

fn next_from(side: Side, edit text: Str) -> Char? {
  if side == :start { text.next_char() } else { text.next_back() }
}

// A field turns a full-width plus into an ASCII one, even in a note. A bracket's width never
// matters.
fn folded(char: Char) -> Char {
  if is_opening(char) { return '(' }
  if is_closing(char) { return ')' }
  if char == '＋' { '+' } else { unicode.fold_char(char) }
}

// The region of `Location {}`, which is outside every limited number's regions.
pub const readers_anywhere: List<Text> = [""]

// Whether each note that readers in these regions get for a country's numbers leads to it.
pub spec fn NoteReader.covers(self, home: Country, wording: Wording, readers: [Text]) -> Bool {
  every rule in home.rules {
    if readers.any(region => rule.excludes(region)) {
      @codes.get(wording.write(rule.only_in)) == home.code
    }
  }
}

// The same for another country's readers, if they have a wording of their own.
spec fn NoteReader.covers_readers(self, home: Country, other: Country) -> Bool {
  other.note_wording == default_wording or @covers(home, other.note_wording, other.regions)
}

// Whether it has every reader's note for every number of these countries.
pub spec fn NoteReader.is_complete(self, countries: [Country]) -> Bool {
  every home in countries {
    @covers(home, default_wording, readers_anywhere)
      and every other in countries { @covers_readers(home, other) }
  }
}

// Adds a new country's wording, and the notes for its numbers and for its readers.
pub fn NoteReader.add(edit self, country: Country, earlier: [Country]) fails PlanProblem {
  claim if (old self).is_complete(earlier) {
    @is_complete(if succeeds { earlier + [country] } else { earlier })
  }

  @add_notes(country, default_wording, readers_anywhere)
  @add_notes(country, country.note_wording, country.regions)
  for at, other in earlier {
    invariant every text, code in old @codes { @codes.get(text) == code }
    invariant @covers(country, default_wording, readers_anywhere)
    invariant @covers(country, country.note_wording, country.regions)
    invariant every done in earlier[..at] { @covers_readers(country, done) }
    invariant every done in earlier[..at] { @covers_readers(done, country) }

    // Notes in the default wording are already there.
    if other.note_wording != default_wording {
      @add_notes(country, other.note_wording, other.regions)
    }

    if country.note_wording != default_wording {
      @add_notes(other, country.note_wording, country.regions)
    }
  }

  @wordings.push_unique(country.note_wording)
}

// Adds the notes that readers in these regions get for a country's numbers. It fails if one is
// already another country's, since a text with that note could be read as a stranger's number.
fn NoteReader.add_notes(edit self, home: Country, wording: Wording, readers: [Text])
    fails PlanProblem {
  claim if succeeds { @covers(home, wording, readers) }
  claim every text, code in old @codes { @codes.get(text) == code }

  for rule in home.rules {
    if not readers.any(region => rule.excludes(region)) { continue }
    text = wording.write(rule.only_in)
    if @codes.get_or_insert(text, home.code) != home.code { fail :clashing_note(text.trim()) }
  }
}
