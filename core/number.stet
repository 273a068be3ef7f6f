// A telephone number, apart from any way of dialing it.

import ./layout { Digits }

pub type Number {
  pub readonly country_code: Digits,
  // The subscriber's own number, with its area code and without any prefix.
  pub readonly digits: Digits,
  // Empty if there's none.
  pub readonly extension: Digits,
} where not country_code.is_empty() and not digits.is_empty()

pub Number is Equal

pub type NumberError =
  | no_country_code
  | unknown_country_code
  | no_digits
  | not_digits
  | unrecognized
  | too_many_digits
  | stray_prefix
  | second_number

NumberError is Shown {
  fn text(self) -> Text {
    match self {
      :no_country_code => "the number has no country code"
      :unknown_country_code => "there's no plan for the number's country code"
      :no_digits => "the number has no digits of its own"
      :not_digits => "the number has something other than digits"
      :unrecognized => "the number matches no pattern, so it needs its country code"
      :too_many_digits => "the number has too many digits"
      :stray_prefix => "leave out the domestic prefix after the country code"
      :second_number => "give one number only"
    }
  }
}

// Takes the digits exactly as they're given, so leave out the domestic prefix.
pub fn Number.new(country_code: Str, digits: Str, extension: Str = "") -> Number fails NumberError {
  claim succeeds
    == (not country_code.is_empty()
      and not digits.is_empty()
      and every byte in country_code.bytes + digits.bytes + extension.bytes { byte.is_digit() })
  claim if succeeds {
    result.country_code == country_code
      and result.digits == digits
      and result.extension == extension
  }

  if country_code.is_empty() { fail :no_country_code }
  if digits.is_empty() { fail :no_digits }

  Number {
    country_code: Digits.of(country_code) else fail :not_digits,
    digits: Digits.of(digits) else fail :not_digits,
    extension: Digits.of(extension) else fail :not_digits,
  }
}
