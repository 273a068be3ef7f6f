# dialing
A Stet package that writes telephone numbers from numbering plans that you supply, with the grouping and prefixes that suit the place the reader is calling from.

Add it with `stet add PATH/TO/THIS/FOLDER phone/dialing`. It uses no files, network or clock.

```stet
import phone/dialing { Location, Number, Pattern, Plan, Plans }

fn main() {
  plans = Plans([
    Plan {
      country_code: "44",
      regions: ["GB"],
      exit_prefix: "00",
      domestic_prefix: "0",
      patterns: [Pattern { digits: "2x xxxx xxxx", local: "xxxx xxxx" }],
    },
    Plan { country_code: "1", regions: ["US", "CA"], exit_prefix: "011" },
  ])

  london = Location { region: "GB", area_code: "20" }
  number = plans.parse("+44 (0)20 7946 0958")
  Console.print(plans.format(number, london))  // 7946 0958
  Console.print(plans.format(number, Location { region: "GB" }))  // 020 7946 0958
  Console.print(plans.format(number, Location { region: "US" }))  // 011 44 20 7946 0958

  desk = Number("44", "2079460958", extension: "12")
  Console.print(plans.format(desk, Location {}))  // +44 20 7946 0958 ext. 12

  partial = plans.format_partial("02079", london, cursor: 4)
  Console.print(partial.text)  // 020 79
  Console.print("{partial.positions} {partial.cursor}")  // [0, 1, 2, 4, 5] 5
}
```

demo/main.stet is a longer program, which reads its plans from JSON. Those are simplified samples: the package has no real numbering data.

## Calls
| Call | What it does |
|-|-|
| `Plans(plans)` | Checks the plans, and fails with a `PlanError` that says what's wrong. |
| `Number(country_code, digits, extension)` | Makes a number from bare digits. They're taken as given, so leave out the domestic prefix. |
| `plans.parse(text, location)` | Makes a number from what someone there wrote, or fails with a `NumberError`. Text that starts with "+" needs no location. |
| `plans.format(number, location)` | Writes the shortest form that reaches the number. `Location {}` gives the "+" form, which is the one to store. |
| `plans.form(number, location)` | Says which that is: `:local`, `:national` or `:international`. |
| `plans.format_partial(typed, location, cursor)` | Groups a field's text, and returns the new `text`, each digit's `positions` and the new `cursor`. Offsets count UTF-8 bytes. The cursor is at the end by default, and mustn't be past it. |

A `Location` has a `region`, an `area_code` without the domestic prefix, and `prefers_plus`, which shows "+" in place of the exit prefix. Each may be left out.

## Plans
There's one `Plan` for each country code, and it can be read from JSON. Besides the fields above, it has `keeps_prefix_abroad`, for a domestic prefix that foreign callers dial too, and `extension_label`, which is " ext. " by default and needs a letter or a sign such as "#".

| A pattern's field | Example | Meaning |
|-|-|-|
| `digits` | `[2-9]x xxxx xx??` | The numbers that match, with no prefix, grouped as they are abroad. `x` is any digit, `[2-9]` is one of those, and each `?` at the end is an optional digit. |
| `national` | `(0xx) xxxx xx??` | The national form, with the domestic prefix if it's shown. By default it's the prefix and then `digits`. |
| `local` | `xxxx xx??` | The last digits, which are enough inside the area. What it leaves out is the area code. By default there's no local form. |

Spaces, dashes, dots, slashes and round brackets separate digits. If only some numbers keep a leading 0 abroad, as in Italy, make it part of their `digits` and give the plan no domestic prefix.

The **most specific** pattern is the one that matches the fewest numbers of the length at hand. In a tie it's the one with fewer optional digits, and then the first that's listed.

## What's proved
For all plans, numbers and locations:
- The digits that `format` writes are exactly its form's prefixes, the subscriber's digits and the extension, in that order. A local form leaves out the reader's own area code and nothing else.
- An international form has the domestic prefix exactly when the plan keeps it abroad.
- A national or local form goes only to a reader under the number's country code, and a local one only if the number starts with the reader's area code.
- A pattern is chosen for a whole number whenever any matches, and no matching pattern allows fewer numbers of that length. If none matches, `format` writes the subscriber's digits side by side.
- `format_partial` keeps every typed digit, in order, and adds none. Each is at its reported position, and the cursor comes after exactly the digits that it was after.
- No index or conversion can fail. That the cursor lies within the text is checked on every call.

These are only tested: reading a pattern's text and matching digits against it, finding the plan for a region or a country code, breaking ties, using a short form whenever one will do, placing the chosen pattern's separators and the extension's label, how an unfinished number is grouped, and all of `parse`. tests/model.tests compares `format` with a plain model on generated plans.
