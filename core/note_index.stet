// Which plan each note that `format` can write is for. Its words alone may not say: "(AUS)" is US
// in the wording "A%", and AU in "%S".

import ./country { Country }
import ./layout { Digits }
import ./note { Wording, default_wording }
import ./plan { PlanProblem }

pub type NoteIndex { pub readonly codes: Map<Text, Digits> }

pub fn NoteIndex.new() -> NoteIndex { NoteIndex { codes: Map() } }

// Whether each note that readers in these regions get for a country's numbers leads to it.
pub spec fn NoteIndex.covers(self, home: Country, wording: Wording, readers: [Text]) -> Bool {
  every rule in home.rules {
    if readers.any(region => rule.excludes(region)) {
      @codes.get(wording.write(rule.only_in)) == home.code
    }
  }
}

// The same for another country's readers, if they have a wording of their own.
spec fn NoteIndex.covers_readers(self, home: Country, other: Country) -> Bool {
  other.note_wording == default_wording or @covers(home, other.note_wording, other.regions)
}

// Whether it has every reader's note for every number of these countries.
pub spec fn NoteIndex.is_complete(self, countries: [Country]) -> Bool {
  every home in countries {
    @covers(home, default_wording, [""])
      and every other in countries { @covers_readers(home, other) }
  }
}

// Adds the notes for a new country's numbers, and for its readers.
pub fn NoteIndex.add(edit self, country: Country, earlier: [Country]) fails PlanProblem {
  claim if (old self).is_complete(earlier) {
    @is_complete(if succeeds { earlier + [country] } else { earlier })
  }

  // A reader with no region is outside every limited number's regions.
  @add_notes(country, default_wording, [""])
  @add_notes(country, country.note_wording, country.regions)
  for at, other in earlier {
    invariant every text, code in old @codes { @codes.get(text) == code }
    invariant @covers(country, default_wording, [""])
    invariant @covers(country, country.note_wording, country.regions)
    invariant every done in earlier[..at] { @covers_readers(country, done) }
    invariant every done in earlier[..at] { @covers_readers(done, country) }

    // Notes in the default wording are already there.
    if other.note_wording != default_wording {
      @add_notes(country, other.note_wording, other.regions)
    }

    if country.note_wording != default_wording {
      @add_notes(other, country.note_wording, country.regions)
    }
  }
}

// Adds the notes that readers in these regions get for a country's numbers. It fails if one is
// already another country's, since a text with that note could be read as a stranger's number.
fn NoteIndex.add_notes(edit self, home: Country, wording: Wording, readers: [Text])
    fails PlanProblem {
  claim if succeeds { @covers(home, wording, readers) }
  claim every text, code in old @codes { @codes.get(text) == code }

  for rule in home.rules {
    if not readers.any(region => rule.excludes(region)) { continue }
    text = wording.write(rule.only_in)
    if @codes.get_or_insert(text, home.code) != home.code { fail :clashing_note(text.trim()) }
  }
}
