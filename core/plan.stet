// A numbering plan as the caller describes it, and the mistakes that it can have.

import json { Json }
import ./characters { is_mark }
import ./layout { Gap }
import ./mask { MaskError }

// How the numbers under one country code are written and dialed.
pub data Plan {
  // Such as "44".
  country_code: Text,
  // The places that dial by this plan, such as ["US", "CA"].
  regions: List<Text>,
  // What's dialed here before a foreign country code, such as "00". If it's empty, "+" is shown.
  exit_prefix: Text = "",
  // What's dialed here before a national number, such as "0".
  domestic_prefix: Text = "",
  // Whether callers from abroad have to dial the domestic prefix too.
  keeps_prefix_abroad: Bool = false,
  // What stands between a number and its extension, for a reader who is here. It needs more than
  // separators, so "-" won't do.
  extension_label: Text = default_extension_label,
  // What's inside a note's brackets, for a reader who is here, with "%" for the regions: "nur %".
  note_wording: Text = "% only",
  patterns: List<Pattern> = [],
}

pub Plan is Json

// After separators alone, such as "-", an extension would be taken for the number's last digits.
pub type Label = Gap where is_mark(it)

pub const default_extension_label: Label = " ext. "

// One kind of number, and how it's grouped.
pub data Pattern {
  // The numbers that match, without any prefix and grouped as they are abroad: "20 xxxx xxxx".
  // An x is any digit, [2-9] is one of those digits, and a ? at the end is an optional digit.
  digits: Text,
  // The national form, with the domestic prefix if it's shown: "(0xx) xxxx xxxx". By default it's
  // the prefix and then `digits`.
  national: Text? = none,
  // The last digits, if they're enough inside the area: "xxxx xxxx". The rest are the area code.
  local: Text? = none,
  // The plan's regions that can dial these numbers. If it's empty, they can be dialed anywhere.
  only_in: List<Text> = [],
  // Whether they're dialed exactly as they stand, never after the domestic prefix or an area code.
  service: Bool = false,
}

// A region that a number is limited to. Digits or signs in a note could be taken for something
// else.
pub type Region = Text where not it.is_empty() and it.bytes.all(byte => byte.is_letter())

pub data PlanError { country_code: Text, problem: PlanProblem }

pub type PlanProblem =
  | bad_country_code
  | clashing_country_code(Text)
  | empty_region
  | repeated_region(Text)
  | bad_prefix(Text)
  | bad_extension_label
  | bad_note_wording(Text)
  | clashing_note(Text)
  | bad_pattern(Text, MaskError)
  | national_mismatch(Text)
  | national_lacks_prefix(Text)
  | local_mismatch(Text)
  | unlisted_region(Text)
  | bad_region(Text)
  | service_lacks_regions(Text)
  | service_has_form(Text)
  | service_starts_like_exit(Text)
  | clashing_patterns(Text, Text)

PlanError is Shown {
  fn text(self) -> Text {
    reason = match @problem {
      :bad_country_code => "its country code must be digits alone"
      :clashing_country_code(other) => "its country code can't be told from \"{other}\""
      :empty_region => "a region's name can't be empty"
      :repeated_region(region) => "the region \"{region}\" already has a plan"
      :bad_prefix(prefix) => "the prefix \"{prefix}\" must be digits alone"
      :bad_extension_label => "its extension label needs a letter or a sign such as #, and no digit"
      :bad_note_wording(source) =>
        "its note wording \"{source}\" needs exactly one %, a letter and no digit"
      :clashing_note(note) => "the wordings would give the note \"{note}\" to numbers of two plans"
      :bad_pattern(source, error) => "can't read \"{source}\": {error}"
      :national_mismatch(source) =>
        "\"{source}\" must fit its pattern's digits, with or without the domestic prefix"
      :national_lacks_prefix(source) => "\"{source}\" must have the prefix, which is always dialed"
      :local_mismatch(source) => "\"{source}\" must fit its pattern's digits after an area code"
      :unlisted_region(region) => "only_in has \"{region}\", which isn't one of its regions"
      :bad_region(region) => "only_in has \"{region}\", which must be the letters A to Z alone"
      :service_lacks_regions(source) => "the service pattern \"{source}\" needs regions in only_in"
      :service_has_form(source) =>
        "the service pattern \"{source}\" can't have a national or a local form"
      :service_starts_like_exit(source) =>
        "the service pattern \"{source}\" can start with the exit prefix"
      :clashing_patterns(first, second) =>
        "\"{first}\" and \"{second}\" match the same numbers, but differ in service or only_in"
    }

    "the plan for \"{@country_code}\" is wrong: {reason}"
  }
}
