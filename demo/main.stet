// Shows a contact list to readers in four places, and then types a number into a field.

import dialing { Location, Plan, Plans }
import json
import unicode

// These plans are simplified samples.
const plans_json: [u8] = embed "plans.json"

const contacts: List<Text> = ["+442079460958", "+14065550123 x12", "+33199001234", "+448001111"]

fn main() {
  plans = Plans(json.decode_strict<List<Plan>>(plans_json))
  print_contacts(plans)
  print_typing(plans, "4065550123")
}

fn print_contacts(plans: Plans) {
  readers = [
    Location {},
    Location { region: "GB", area_code: "20" },
    Location { region: "CA" },
    Location { region: "FR", prefers_plus: true },
  ]

  var rows: List<List<Text>> = [["Anywhere", "London", "Canada", "A French mobile"]]
  for contact in contacts {
    number = plans.parse(contact)
    rows.push(readers.map(reader => plans.format(number, reader)))
  }

  Console.print(unicode.format_table(rows, []))
}

// The bar is the cursor.
fn print_typing(plans: Plans, keys: Str) {
  var field = ""
  for key in keys.chars {
    field.push_char(key)
    partial = plans.format_partial(field, Location { region: "US" })
    field = partial.text
    shown = "{field[..partial.cursor]}|{field[partial.cursor..]}"
    Console.print("{shown.pad_end(17)}{partial.positions}")
  }
}
