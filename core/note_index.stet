// Which plan each note that `format` can write is for. Its words alone may not say: "(AUS)" is US
// in the wording "A%", and AU in "%S".

import ./country { Country }
import ./layout { Digits }
import ./note { Wording }
import ./plan { PlanProblem }

pub type NoteIndex { pub readonly codes: Map<Text, Digits> }

pub fn NoteIndex.new() -> NoteIndex { NoteIndex { codes: Map() } }

// Adds the notes that readers in these regions get for a country's numbers. It fails if one is
// already another country's, since a text with that note could be read as a stranger's number.
pub fn NoteIndex.add(edit self, home: Country, wording: Wording, readers: [Text])
    fails PlanProblem {
  for rule in home.rules {
    if not readers.any(region => rule.excludes(region)) { continue }
    text = wording.write(rule.only_in)
    if @codes.get_or_insert(text, home.code) != home.code { fail :clashing_note(text.trim()) }
  }
}
