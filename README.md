# dialing
A Stet package that writes telephone numbers from numbering plans that you supply, with the grouping and prefixes that suit the place the reader is calling from.

Add it with `stet add PATH/TO/THIS/FOLDER phone/dialing`. It uses no files, network or clock.

```stet
import phone/dialing { Location, Number, Pattern, Plan, Plans }

fn main() {
  plans = Plans([
    Plan {
      country_code: "44",
      regions: ["GB"],
      exit_prefix: "00",
      domestic_prefix: "0",
      patterns: [Pattern { digits: "2x xxxx xxxx", local: "xxxx xxxx" }],
    },
    Plan { country_code: "1", regions: ["US", "CA"], exit_prefix: "011" },
  ])

  london = Location { region: "GB", area_code: "20" }
  number = plans.parse("+44 (0)20 7946 0958")
  Console.print(plans.format(number, london))  // 7946 0958
  Console.print(plans.format(number, Location { region: "GB" }))  // 020 7946 0958
  Console.print(plans.format(number, Location { region: "US" }))  // 011 44 20 7946 0958

  desk = Number("44", "2079460958", extension: "12")
  Console.print(plans.format(desk, Location {}))  // +44 20 7946 0958 ext. 12

  partial = plans.format_partial("02079", london, cursor: 4)
  Console.print(partial.text)  // 020 79
  Console.print("{partial.positions} {partial.cursor}")  // [0, 1, 2, 4, 5] 5
}
```

demo/main.stet is a longer program, which reads its plans from JSON. Those are simplified samples: the package has no real numbering data.

## Calls
| Call | What it does |
|-|-|
| `Plans(plans)` | Checks the plans, and fails with a `PlanError` that says what's wrong. |
| `Number(country_code, digits, extension)` | Makes a number from bare digits. They're taken as given, so leave out the domestic prefix. |
| `plans.parse(text, location)` | Makes a number from what someone there wrote, or fails with a `NumberError`. Text that starts with "+", or ends with a note such as "(GB only)", needs no location. |
| `plans.format(number, location)` | Writes the shortest form that reaches the number. `Location {}` gives the one to store, which is the "+" form, or a limited number's restricted form. |
| `plans.form(number, location)` | Says which that is: `:local`, `:national`, `:international` or `:restricted`. |
| `plans.format_partial(typed, location, cursor)` | Groups a field's text, and returns the new `text`, each digit's `positions` and the new `cursor`. Offsets count UTF-8 bytes. The cursor is at the end by default, and mustn't be past it. |

A `Location` has a `region`, an `area_code` without the domestic prefix, and `prefers_plus`, which shows "+" in place of the exit prefix. Each may be left out.

## Plans
There's one `Plan` for each country code, and it can be read from JSON. Besides the fields above, it has `keeps_prefix_abroad`, for a domestic prefix that foreign callers dial too; `extension_label`, which is " ext. " by default and needs a letter or a sign such as "#"; and [`note_wording`](#the-note-in-the-readers-language), such as "nur %", which is "% only" by default.

| A pattern's field | Example | Meaning |
|-|-|-|
| `digits` | `[2-9]x xxxx xx??` | The numbers that match, with no prefix, grouped as they are abroad. `x` is any digit, `[2-9]` is one of those, and each `?` at the end is an optional digit. |
| `national` | `(0xx) xxxx xx??` | The national form, with the domestic prefix if it's shown. By default it's the prefix and then `digits`. |
| `local` | `xxxx xx??` | The last digits, which are enough inside the area. What it leaves out is the area code. By default there's no local form. |
| `only_in` | `["US", "CA"]` | The regions that can dial these numbers. Each must be one of the plan's, in either case, and have only the letters A to Z. By default it's empty, which means everywhere. |
| `service` | `true` | Whether they're dialed exactly as they stand, never after the domestic prefix or an area code. Such a pattern needs `only_in`, has no `national` or `local`, and mustn't be able to start with the exit prefix. By default it's false. |

Spaces, dashes, dots, slashes and round brackets separate digits. Here and in any text, full-width round brackets count as ASCII ones do. If only some numbers keep a leading 0 abroad, as in Italy, make it part of their `digits` and give the plan no domestic prefix.

The **most specific** pattern is the one that matches the fewest numbers of the length at hand. In a tie it's the one with fewer optional digits, and then the first that's listed.

Two patterns that match exactly the same numbers must agree in `service` and in their `only_in` regions, whatever the order and case. Otherwise `Plans` fails with `:clashing_patterns`, which quotes both. So list `911` once, with both US and CA.

**Patterns that merely overlap are accepted,** and the most specific still decides alone. So a narrower pattern has to repeat a wider one's `only_in`. If `800 xxx xxxx` is only in US and CA, but `800 [2-9]xx xxxx` has no limit, a reader in GB is told to dial "00 1 800 555 0123".

## Limited numbers and service numbers
A number is *limited* if its most specific pattern has `only_in`, and is a *service number* if that pattern has `service`.

```stet
import phone/dialing { Location, Number, Pattern, Plan, Plans }

fn main() {
  plans = Plans([
    Plan {
      country_code: "44",
      regions: ["GB"],
      exit_prefix: "00",
      domestic_prefix: "0",
      patterns: [
        Pattern { digits: "800 xxx xxxx", only_in: ["GB"] },
        Pattern { digits: "116 xxx", only_in: ["GB"], service: true },
      ],
    },
  ])

  freephone = Number("44", "8001234567")
  Console.print(plans.format(freephone, Location { region: "GB" }))  // 0800 123 4567
  Console.print(plans.format(freephone, Location { region: "US" }))  // 0800 123 4567 (GB only)

  helpline = plans.parse("116 123 (GB only)")
  Console.print(plans.format(helpline, Location { region: "GB" }))  // 116 123
}
```

- **Outside its regions,** a limited number takes the *restricted* form. That's the number as it's written in its regions, for a reader who has no area code and prefers "+", then any extension, and then the note.
- **In its regions,** a service number is just its own digits. Throughout its plan, another number's short form with those digits gives way to a longer one.
- **With no country code,** `parse` and `format_partial` take a service number's digits as that number, in any region of its plan. They never find one after the domestic prefix, so "0116 123" isn't the helpline.
- **After a country code,** these numbers are read like any other, so a stored "+44 116 123" still works.
- **A note** makes `parse` read the text in the plan that has all the note's regions, with no area code. It may be in either case, and the number needn't be limited. `format_partial` doesn't act on one. It keeps a note, whether that's pasted or typed key by key.
- **With a note and no country code,** the domestic prefix can't be left out of a number that starts like it, however the digits are grouped. `parse` fails with `:unrecognized`, since the text may have the prefix and be a digit short. **This can turn away a real number:** "800 123-45-67 (RU only)" has to be written "8 800 123-45-67 (RU only)". Service numbers, and national forms that show no prefix, are still read.

### The note in the reader's language
A plan's `note_wording` is the text inside the note's brackets, with "%" where the regions go. It comes from the reader's plan, and a reader with no plan gets "% only".

```stet
import phone/dialing { Location, Number, Pattern, Plan, Plans }

fn main() {
  plans = Plans([
    Plan {
      country_code: "44",
      regions: ["GB"],
      domestic_prefix: "0",
      patterns: [Pattern { digits: "800 xxx xxxx", only_in: ["GB"] }],
    },
    Plan { country_code: "49", regions: ["DE"], note_wording: "nur %" },
  ])

  text = plans.format(Number("44", "8001234567"), Location { region: "DE" })
  Console.print(text)  // 0800 123 4567 (nur GB)
  Console.print(plans.format(plans.parse(text), Location {}))  // 0800 123 4567 (GB only)
}
```

- **A wording needs** exactly one "%", at least one letter and no digit, of any script. Otherwise `Plans` fails with `:bad_note_wording`.
- **`parse` reads a note in any plan's wording,** or in the default one, wherever the writer is. It only knows the wordings that it has now, so store the text for `Location {}`.
- **Two plans' numbers can't share a note.** If "A%" with US and "%S" with AU would both be shown as "(AUS)", `Plans` fails with `:clashing_note`.

## Numbers that match no pattern
`parse` accepts one only after a country code, which "+" or an exit prefix may lead. If its plan has any patterns, there are two refusals, and the first that applies is given. They judge the digits that are left once any prefix is dropped, without the extension.

| `NumberError` | When | Example | Its message |
|-|-|-|-|
| `:stray_prefix` | The digits start with the domestic prefix, and no pattern can, apart from service patterns. | +44 0800 1111 | leave out the domestic prefix after the country code |
| `:too_many_digits` | There are more than any pattern allows, counting its optional digits. | +1 406 555 0123 / 0124 | the number has too many digits |

These refusals have limits:
- **They can turn away a real number if its plan is incomplete.** With no Russian pattern that starts with 8, "+7 843 212 34 56" is refused. `Number` still takes any digits, and `format` shows them.
- **They miss a slip that leaves a number of an allowed start and length.** Under `30 xxxxx???`, "+49 30 123456-12" is read as 3012345612, even if 12 was meant as an extension.

## Brackets in a field
In "+81 (0)3 1234 5678", the brackets tell `parse` to drop the domestic prefix. So `format_partial` keeps them, whether they're pasted or typed key by key, and writes them in ASCII. It also keeps an opening bracket after the last digit, which may start a note. Other separators at the end go.

It only knows a prefix's brackets after "+" or the reader's own exit prefix, and only if they're typed before the digits that follow them. Typing "(0)" into the middle of "+81 312345678" leaves just the 0.

## Two numbers in one text
`parse` refuses "020 7946 0958, 020 7946 0959" with `:second_number`, whose message is "give one number only". It does so if the extension would have more than six digits, and either they aren't one unbroken run, or their label is just a comma and no plan has that label. Separators don't count in comparing labels. Any other refusal comes first.

**A short or unbroken second number can still pass as an extension.** After a number, ", 116 123" and " x02079460959" are both read as one. So is ", 02079460959" if any plan's label is a comma.

## What's proved
These hold for all plans, numbers and locations. A *short form* is a national or a local one.

**Plans and patterns**
- `Plans` keeps each plan's code, regions, prefixes, label and note wording as they were supplied, and each pattern's `only_in` and `service`.
- Two patterns of a plan that allow the same lengths, and the same digits in each place, agree in `service` and in which regions can dial their numbers.
- A number gets the one plan with exactly its country code, and a reader the one that lists their region.
- A pattern matches exactly the numbers that have an allowed length, and an allowed digit in each place. If any match, the most specific one is chosen, and ties go as described above.

**Writing a number**
- The digits that `format` writes are exactly its form's prefixes, the subscriber's digits and the extension, in that order. A local form leaves out the reader's own area code and nothing else.
- The separators are those that the chosen pattern has for that form, each before its digit. If no pattern matches, the subscriber's digits are side by side.
- An extension comes right after the reader's label, which has none of the digits 0 to 9 and is more than separators.
- An international form starts with "+" or the reader's own exit prefix. It adds the domestic prefix exactly when the plan keeps it abroad. A prefix that was left in the number's `digits` is shown like any other digit.
- A short form goes only to a reader under the number's country code, and a local one only if the reader's area code is the whole of the number's.
- No reader is given the same digits as the short form of two different numbers, leaving extensions aside. A short form never starts with the exit prefix, nor a local one with the domestic prefix.

**Limited numbers and service numbers**
- A reader gets the restricted form exactly when the number is limited and they're in none of its regions, whatever the wordings are. Its number is written just as for a reader in those regions who has no area code and prefers "+".
- The restricted form ends with a note, and nothing follows the last digit of any other form. The note is the wording of the reader's plan, or "% only" if they have none, with the number's regions in place of its "%".
- In its regions, a service number takes the national form, which is its own digits grouped by its pattern. Nowhere in its plan are those the digits of another number's short form.

**Typing**
- `format_partial` keeps every typed digit, in order, and adds none. Each is at its reported position. The cursor comes after exactly the digits that it was after, and is never inside a character.
- Once a digit is followed by more than separators, such as "ext" or "#", the rest of the text is kept, so an extension there is never joined to the number. Only its digits and a full-width plus change, to ASCII. Separators alone don't protect an extension: "+49 30 123456-12" can become "+49 30 12345612".

**Reading**
- If a number's plan has patterns, `parse` never gives one that's longer than all of them allow. Nor does it give one that starts with the domestic prefix, unless one of them can start that way. A service pattern counts for that only if the number is a service number.
- Four steps inside `parse` are proved, each by itself. That `parse` puts them together rightly, and returns their answer, is only tested.
  - From a restricted form that `format` wrote, exactly the note is taken off. The number's own plan is chosen, with no area code, wherever the writer is.
  - With no country code, a service number is read from its own digits, and from no others.
  - With no country code and no area code, a number that matches a pattern is read from the digits of its national form.
  - With a note and no country code, the choice of number doesn't go by the grouping. Digits that start like the domestic prefix are taken whole only if their pattern's national form has no prefix.

**Panics**
- No index or conversion can fail, apart from two checks on every call of `format_partial`. It panics if the cursor that you pass is past the end of the text, or if a bug makes it count more digits before the cursor than in the whole text.

### What's only tested
The proofs stop at these:
- **Reading a pattern's text.** The proofs start from the digits and separators that were read. Reading them, keeping the patterns in order, checking `national` and `local` against `digits`, telling whether a national form has the prefix, and accepting a valid plan are tested.
- **Which characters** count as separators, which as brackets, and which besides 0 to 9 count as digits, with what values. That includes refusing a label or a wording that has another script's digit.
- **Which wordings are refused:** that one needs a letter, and that valid ones are accepted unless their notes clash.
- **Using a short form whenever one will do,** and choosing between "+" and the exit prefix.
- **How `format_partial` groups digits,** that it keeps a leading "+" and a prefix's or a note's brackets, that Backspace empties a field, what it does with text that starts with a letter or a sign, and where among separators it puts the cursor.
- **The rest of `parse`:** which texts it accepts, which number and extension it reads from them, and which error it gives, such as that for a second number. So it's only tested that what `format` writes reads back, even a restricted form.

tests/model.tests generates pairs of plans, with overlapping patterns, limited and service numbers, and varied prefixes, labels and wordings. It compares `format` with a plain model, and checks that each form of a matching number reads back as that number, with its extension, and a restricted form from anywhere. After a country code, it compares `parse`'s number or refusal with a model too, and checks that passing through a field doesn't change it. If no pattern has brackets, that includes a prefix's brackets that are typed key by key. It also models what's read with a note and no country code, and which long extensions are refused, and checks that a bracket's width changes no answer.

tests/repeats.tests generates patterns that are written in different ways, and checks that a plan is refused just when two match the same numbers with different limits.

tests/wording.tests generates wordings that have brackets, commas and pieces of regions, and checks that plans are refused just when two would share a note.

A number that matches no pattern may not read back, even from its "+" form: `parse` can refuse it, or take it for one that does match. To keep such a number exactly, store its `country_code`, `digits` and `extension`.
