// Puts the package's answers in a shape that a test can compare.

import dialing { Location, Number, NumberError, Plans }

pub type Outcome = accepted(Number) | refused(NumberError)

pub fn outcome(plans: Plans, text: Str, writer: Location) -> Outcome {
  number = plans.parse(text, writer) catch error { return :refused(error) }
  :accepted(number)
}

pub fn digits_of(text: Str) -> List<u8> { text.bytes.filter(byte => byte is '0'..='9') }
