# dialing
This Stet package writes telephone numbers the way that each reader has to dial them. The same number is "7946 0958" in London, "020 7946 0958" in the rest of Britain and "011 44 20 7946 0958" in the US. It also reads the numbers that people write, and groups a number while it's being typed into a field.

You supply the numbering plans, which describe each country's prefixes and patterns of digits. The package has no real numbering data, and it uses no files, network or clock.

## Everyday use
Add the package with `stet add PATH/TO/THIS/FOLDER phone/dialing`. Then make your `Plans` once, read each number with `parse`, and write it for each reader with `format`.

```stet
import phone/dialing { Location, Pattern, Plan, Plans }

fn main() {
  plans = Plans([
    Plan {
      country_code: "44",
      regions: ["GB"],
      exit_prefix: "00",
      domestic_prefix: "0",
      patterns: [Pattern { digits: "2x xxxx xxxx", local: "xxxx xxxx" }],
    },
    Plan { country_code: "1", regions: ["US", "CA"], exit_prefix: "011" },
  ])

  // Read what someone in London wrote, and get the text to store.
  london = Location { region: "GB", area_code: "20" }
  number = plans.parse("(020) 7946-0958", london)
  Console.print(plans.format(number, Location {}))  // +44 20 7946 0958

  // Show it to readers in three places.
  Console.print(plans.format(number, london))  // 7946 0958
  Console.print(plans.format(number, Location { region: "GB" }))  // 020 7946 0958
  Console.print(plans.format(number, Location { region: "US" }))  // 011 44 20 7946 0958

  // Group a field's text after each key, and put the cursor back after the same digit.
  partial = plans.format_partial("02079", london, cursor: 4)
  Console.print(partial.text)  // 020 79
  Console.print("{partial.positions} {partial.cursor}")  // [0, 1, 2, 4, 5] 5
}
```

demo/main.stet is a longer program, which reads simplified sample plans from JSON. Before you use real numbers, read [the advice on plans](#advice-for-a-plans-author) and [the limits](#limits).

| Call | What it does |
|-|-|
| `Plans(plans)` | It checks the plans, and fails with a `PlanError` that says what's wrong. |
| `plans.parse(text, location)` | It makes a number from what someone there wrote, or fails with a `NumberError`, whose message a form can show. Text that starts with "+", or ends with a note such as "(GB only)", needs no location. |
| `plans.format(number, location)` | It writes the shortest form that reaches the number. `Location {}` gives the one to store, which is the "+" form, or a limited number's restricted form. |
| `plans.form(number, location)` | It says which form that is: `:local`, `:national`, `:international` or `:restricted`. |
| `plans.format_partial(typed, location, cursor)` | It groups a field's text, and returns the new `text`, each digit's `positions` and the new `cursor`. Offsets count UTF-8 bytes. The cursor is at the end by default, and the call panics if it's past the end. |

If you already have bare digits, `Number("44", "2079460958", extension: "12")` makes a number without `parse`. It takes the digits as given, so leave out the domestic prefix.

A `Location` has a `region`, an `area_code` without the domestic prefix, and `prefers_plus`, which shows "+" in place of the exit prefix. Each may be left out. A region that no plan lists is the same as none.

## Writing a plan
There's one `Plan` for each country code, and it can be read from JSON. It needs only its first two fields.

| A plan's field | Example | Meaning |
|-|-|-|
| `country_code` | `"44"` | Callers from abroad dial this before the number. |
| `regions` | `["US", "CA"]` | These places dial by the plan. |
| `exit_prefix` | `"00"` | This starts a call abroad. Without one, readers are shown "+". |
| `domestic_prefix` | `"0"` | This starts a national call. |
| `keeps_prefix_abroad` | `true` | Foreign callers dial the domestic prefix too. |
| `extension_label` | `" poste "` | The plan's readers see this before an extension. It needs a letter or a sign such as "#", and no digit. By default it's " ext. ". |
| `note_wording` | `"nur %"` | The plan's readers see [a note](#the-note-in-the-readers-language) in these words. By default it's "% only". |
| `patterns` | | Each `Pattern` describes one kind of number, and how it's grouped. |

| A pattern's field | Example | Meaning |
|-|-|-|
| `digits` | `[2-9]x xxxx xx??` | These numbers match. They have no prefix, and are grouped as they are abroad. `x` is any digit, `[2-9]` is one of those, and each `?` at the end is an optional digit. |
| `national` | `(0xx) xxxx xx??` | This is the national form, with the domestic prefix if it's shown. By default it's the prefix and then `digits`. |
| `local` | `xxxx xx??` | These last digits are enough inside the area, and what they leave out is the area code. By default there's no local form. |
| `only_in` | `["US", "CA"]` | Only these regions can dial the numbers. Each must be one of the plan's, in either case, and have only the letters A to Z. By default it's empty, which means everywhere. |
| `service` | `true` | The numbers are dialed exactly as they stand, never after the domestic prefix or an area code. Such a pattern needs `only_in`, has no `national` or `local`, and mustn't be able to start with the exit prefix. |

Spaces, dashes, dots, slashes and round brackets separate digits. Here and in any text, full-width round brackets count as ASCII ones do.

When several patterns match a number, the *most specific* decides alone. That's the one that matches the fewest numbers of the length at hand, so `x55` beats `8xx`. In a tie it's the one with fewer optional digits, and then the first that's listed. A number that matches no pattern is shown ungrouped.

Two patterns that match exactly the same numbers must agree in `service` and in their `only_in` regions, whatever the order and case. Otherwise `Plans` fails with `:clashing_patterns`, which quotes both. So list `911` once, with both US and CA.

### Advice for a plan's author
`Plans` can't catch these mistakes.
- **Start a pattern with `[1-9]` and not `x`,** unless its numbers can really start with the domestic prefix. One such pattern lets the prefix into any number of its plan, so "+81 03 1234 5678" is read as 0312345678.
- **Decode JSON with `json.decode_strict`.** `json.decode` skips a misspelled field, so "onlyIn" would remove a limit with no error.
- **Repeat a wider pattern's `only_in` on a narrower one.** If `800 xxx xxxx` is only in US and CA, but `800 [2-9]xx xxxx` has no limit, a reader in GB is told to dial "00 1 800 555 0123".
- **Give a pattern for each way that a number can start,** since an incomplete plan can [refuse or change a real number](#limits-of-parse).
- **Rule out local forms that start with an emergency number.** Even with 110 as a service number, `30 xxxxx???` lets 301101234 be shown as "1101234" in Berlin.
- **Use a label that can be seen.** An invisible character such as U+FE0F is accepted, and then the extension looks like part of the number.
- **If only some numbers keep a leading 0 abroad,** as in Italy, make it part of their `digits` and give the plan no domestic prefix.

## What `parse` reads
`parse` reads any form that can be dialed from the writer's location, in the digits of any script. With no country code, the number has to match a pattern. After a country code, which "+" or an exit prefix may lead, it needn't, but that code has to have a plan. If the plan has any patterns, there are then two refusals, and the first that applies is given. They judge the digits that are left once any prefix is dropped, without the extension.

| `NumberError` | When | Example | Its message |
|-|-|-|-|
| `:stray_prefix` | The digits start with the domestic prefix, and no pattern can, apart from service patterns. | +44 0800 1111 | leave out the domestic prefix after the country code |
| `:too_many_digits` | There are more than any pattern allows, counting its optional digits. | +1 406 555 0123 / 0124 | the number has too many digits |

In "+81 (0)3 1234 5678", the brackets tell `parse` to drop the domestic prefix. So `format_partial` keeps them, whether they're pasted or typed key by key, and writes them in ASCII.

An extension may follow "x", "ext", ", ext", "extension", ";ext=", "#", "," or any plan's label. Separators don't count in comparing labels. But "020 7946 0958, 020 7946 0959" is refused with `:second_number`, whose message is "give one number only". That happens if the extension would have more than six digits, and either they aren't one unbroken run, or their label is just a comma and no plan has that label. Any other refusal comes first.

## Limited numbers and service numbers
A number is *limited* if its most specific pattern has `only_in`, and is a *service number* if that pattern has `service`.

```stet
import phone/dialing { Location, Number, Pattern, Plan, Plans }

fn main() {
  plans = Plans([
    Plan {
      country_code: "44",
      regions: ["GB"],
      exit_prefix: "00",
      domestic_prefix: "0",
      patterns: [
        Pattern { digits: "800 xxx xxxx", only_in: ["GB"] },
        Pattern { digits: "116 xxx", only_in: ["GB"], service: true },
      ],
    },
  ])

  freephone = Number("44", "8001234567")
  Console.print(plans.format(freephone, Location { region: "GB" }))  // 0800 123 4567
  Console.print(plans.format(freephone, Location { region: "US" }))  // 0800 123 4567 (GB only)

  helpline = plans.parse("116 123 (GB only)")
  Console.print(plans.format(helpline, Location { region: "GB" }))  // 116 123
}
```

- **Outside its regions,** a limited number takes the *restricted* form. That's the number as it's written in its regions, for a reader who has no area code and prefers "+", then any extension, and then the note.
- **In its regions,** a service number is just its own digits. Throughout its plan, another number's short form with those digits gives way to a longer one.
- **With no country code,** `parse` and `format_partial` take a service number's digits as that number, in any region of its plan. They never find one after the domestic prefix, so "0116 123" isn't the helpline.
- **After a country code,** these numbers are read like any other, so a stored "+44 116 123" still works.
- **A note** makes `parse` read the text in the plan that has all the note's regions, with no area code. It's compared letter for letter, each in either case, and the number needn't be limited. `format_partial` keeps a note, whether that's pasted or typed key by key.
- **With a note and no country code,** the domestic prefix can't be left out of a number that starts like it, however the digits are grouped. `parse` fails with `:unrecognized`, since the text may have the prefix and be a digit short. Service numbers, and national forms that show no prefix, are still read.

### The note in the reader's language
A plan's `note_wording` is the text inside the note's brackets, with "%" where the regions go. It comes from the reader's plan, and a reader with no plan gets "% only".

```stet
import phone/dialing { Location, Number, Pattern, Plan, Plans }

fn main() {
  plans = Plans([
    Plan {
      country_code: "44",
      regions: ["GB"],
      domestic_prefix: "0",
      patterns: [Pattern { digits: "800 xxx xxxx", only_in: ["GB"] }],
    },
    Plan { country_code: "49", regions: ["DE"], note_wording: "nur %" },
  ])

  text = plans.format(Number("44", "8001234567"), Location { region: "DE" })
  Console.print(text)  // 0800 123 4567 (nur GB)
  Console.print(plans.format(plans.parse(text), Location {}))  // 0800 123 4567 (GB only)
}
```

- **A wording needs** exactly one "%", at least one letter and no digit, of any script. Otherwise `Plans` fails with `:bad_note_wording`.
- **`parse` reads a note in any plan's wording,** or in the default one, wherever the writer is. The text for `Location {}` is in the default one, so it's the one to store.
- **Two plans' numbers can't share a note.** If "A%" with US and "%S" with AU would both be shown as "(AUS)", `Plans` fails with `:clashing_note`.

## Limits
### Limits of `format`
- **No form rewrites digits,** so a plan can't insert any in the middle of a number, as Argentina's mobile "15" would need.
- **A bracket stays open if the number ends inside it.** Under `30 xxxxx (??) ??`, 301234567 is written "+49 30 12345 (67". That still reads back.
- **The text to store depends on the plans.** "0800 123 4567 (GB only)" stops parsing if its pattern is removed, and so does any number whose plan is missing, or a note in a wording that no plan has any more.
- **A number that matches no pattern may not read back,** even from its "+" form. `parse` can refuse it, or take it for one that does match. To keep a number exactly, store its `country_code`, `digits` and `extension`.

### Limits of `parse`
It can read a number that wasn't meant:
- **Nothing is too short after a country code,** so "+1 4" is accepted. With the service pattern `116 xxx`, the unfinished "+44 0116 123" is read as the helpline.
- **An extension after a separator alone joins the number,** if the length allows. Under `30 xxxxx???`, "+49 30 123456-12" is read as 3012345612.
- **A short or unbroken second number can pass as an extension.** After a number, ", 116 123" and " x02079460959" are both read as one. So is ", 02079460959" if any plan's label is a comma.
- **With an area code, whatever has a local number's length is taken as local.** In the area 406, the unfinished "(212) 555-0" is read as 4062125550.
- **The area code isn't checked for a domestic prefix.** With "030" in place of "30", "123456" can be read as 030123456.
- **An incomplete plan can lose a digit.** With the prefix 8 and only `[1-4]x xxx-xx-xx`, "+375 820 123 4567" is read as 201234567.
- **A remark can be taken for a note.** In the US, "312 555 0123 (IT only)" is read as an Italian number.
- **Even a true note can change the number,** since it takes the place of the writer's exit prefix too. In the US, "011 44 116 123 (GB only)" can be read as the British number 1144116123.

It can also refuse good text:
- **An incomplete plan can turn away a real number.** With no Russian pattern that starts with 8, "+7 843 212 34 56" is refused. `Number` still takes any digits, and `format` shows them.
- **With a note, a number that starts like the domestic prefix needs that prefix.** "800 123-45-67 (RU only)" has to be written "8 800 123-45-67 (RU only)".
- **Notes and labels are compared letter for letter.** Each letter may be in either case, so "(ΜΌΝΟ GB)" is read under "μόνο %". But "(ΜΟΝΟ GB)" isn't, and nor are capitals that turn "ß" into "SS" or the Turkish "ı" into "I". An accent that's a separate character doesn't match one that isn't.
- **Only the listed labels are known.** ", ext. 12" is read, but ", x12", ", extension 12" and " ext: 12" aren't.

### Limits of a field
- **A field doesn't act on a note.** It keeps a prefix's brackets only after "+" or the reader's own exit prefix. So in the US, "00 81 (0)3 1234 5678 (GB only)" becomes "00810312345678 (GB only)", and the 0 is then read as part of the number.
- **A prefix's brackets have to be typed before the digits that follow them.** Typing "(0)" key by key into the middle of "+81 312345678" leaves just the 0.
- **Regrouping can change what a pasted text means.** In RU, "(843) 212-34-56" is read, but a field makes it "8 (432) 123-45-6", which is refused. With no plan for 46, "+46 (0)8 123 456 78" loses its brackets.
- **Separators alone don't protect an extension.** "+49 30 123456-12" can become "+49 30 12345612".
- **Letters aren't turned into keypad digits,** and a bracket before them can lose its partner. "(800) FLOWERS" becomes "800) FLOWERS".
- **The Delete key sticks at a separator,** since the field puts it back and leaves the cursor there. Backspace steps over one.

## What's proved
In short, it's proved that `format` and `format_partial` never lose, add or reorder a digit of the number, apart from the area code that a local form leaves out, and that `format` groups a number by its most specific pattern. Most of what `parse` does, and how a field groups digits, is [only tested](#whats-only-tested).

The rules below hold for all plans, numbers and locations. A *short form* is a national or a local one.

**Plans and patterns**
- `Plans` keeps each plan's code, regions, prefixes, label and note wording as they were supplied, and each pattern's `only_in` and `service`.
- Two patterns of a plan that allow the same lengths, and the same digits in each place, agree in `service` and in which regions can dial their numbers.
- A number gets the one plan with exactly its country code, and a reader the one that lists their region.
- A pattern matches exactly the numbers that have an allowed length, and an allowed digit in each place. If any match, the most specific one is chosen, and ties go as described above.

**Writing a number**
- The digits that `format` writes are exactly its form's prefixes, the subscriber's digits and the extension, in that order. A local form leaves out the reader's own area code and nothing else.
- The separators are those that the chosen pattern has for that form, each before its digit. If no pattern matches, the subscriber's digits are side by side.
- An extension comes right after the reader's label, which has none of the digits 0 to 9 and is more than separators.
- An international form starts with "+" or the reader's own exit prefix. It adds the domestic prefix exactly when the plan keeps it abroad. A prefix that was left in the number's `digits` is shown like any other digit.
- A short form goes only to a reader under the number's country code, and a local one only if the reader's area code is the whole of the number's.
- No reader is given the same digits as the short form of two different numbers, leaving extensions aside. A short form never starts with the exit prefix, nor a local one with the domestic prefix.

**Limited numbers and service numbers**
- A reader gets the restricted form exactly when the number is limited and they're in none of its regions, whatever the wordings are. Its number is written just as for a reader in those regions who has no area code and prefers "+".
- The restricted form ends with a note, and nothing follows the last digit of any other form. The note is the wording of the reader's plan, or "% only" if they have none, with the number's regions in place of its "%".
- In its regions, a service number takes the national form, which is its own digits grouped by its pattern. Nowhere in its plan are those the digits of another number's short form.

**Typing**
- `format_partial` keeps every typed digit, in order, and adds none. Each is at its reported position. The cursor comes after exactly the digits that it was after, and is never inside a character.
- Once a digit is followed by more than separators, such as "ext" or "#", the rest of the text is kept, so an extension there is never joined to the number. Only its digits and a full-width plus change, to ASCII.

**Reading**
- If a number's plan has patterns, `parse` never gives one that's longer than all of them allow. Nor does it give one that starts with the domestic prefix, unless one of them can start that way. A service pattern counts for that only if the number is a service number.
- Four steps inside `parse` are proved, each by itself. That `parse` puts them together rightly, and returns their answer, is only tested.
  - From a restricted form that `format` wrote, exactly the note is taken off. The number's own plan is chosen, with no area code, wherever the writer is.
  - With no country code, a service number is read from its own digits, and from no others.
  - With no country code and no area code, a number that matches a pattern is read from the digits of its national form.
  - With a note and no country code, the choice of number doesn't go by the grouping. Digits that start like the domestic prefix are taken whole only if their pattern's national form has no prefix.

**Panics**
- No index or conversion can fail, apart from two checks on every call of `format_partial`. It panics if the cursor that you pass is past the end of the text, or if a bug makes it count more digits before the cursor than in the whole text.

## What's only tested
The proofs stop at these:
- **Reading a pattern's text.** The proofs start from the digits and separators that were read. Reading them, keeping the patterns in order, checking `national` and `local` against `digits`, telling whether a national form has the prefix, and accepting a valid plan are tested.
- **Which characters** count as separators, which as brackets, and which besides 0 to 9 count as digits, with what values. That includes refusing a label or a wording that has another script's digit.
- **Which wordings are refused:** that one needs a letter, and that valid ones are accepted unless their notes clash.
- **Using a short form whenever one will do,** and choosing between "+" and the exit prefix.
- **How `format_partial` groups digits,** that it keeps a leading "+" and a prefix's or a note's brackets, that Backspace empties a field, what it does with text that starts with a letter or a sign, and where among separators it puts the cursor.
- **The rest of `parse`:** which texts it accepts, which number and extension it reads from them, and which error it gives, such as that for a second number. So it's only tested that what `format` writes reads back, even a restricted form.

The tests in tests/model/ generate pairs of plans, with overlapping patterns, limited and service numbers, and varied prefixes, labels and wordings. They check these things:
- `format` agrees with a plain model. So does `parse` after a country code, with a note, and on long extensions.
- Each form of a matching number reads back with its extension, and a restricted form does so from anywhere.
- Passing through a field doesn't change the number that follows a country code. If no pattern has brackets, that includes a prefix's brackets that are typed key by key.
- A bracket's width changes no answer.

tests/repeats.tests generates patterns that are written in different ways, and checks that a plan is refused just when two match the same numbers with different limits. tests/wording.tests generates wordings that have brackets, commas and pieces of regions, and checks that plans are refused just when two would share a note. The other tests are examples, filed by subject.
