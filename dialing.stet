// Writes telephone numbers from numbering plans that the caller supplies, with the grouping and
// prefixes that suit the place the reader is calling from.

pub module
