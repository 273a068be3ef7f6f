# dialing
A Stet package that writes telephone numbers from numbering plans that you supply, with the grouping and prefixes that suit the place the reader is calling from.
