fn plan_with(patterns: [Pattern]) -> Plan {
  Plan { country_code: "44", regions: ["GB"], domestic_prefix: "0", patterns }
}

fn rule(pattern: Pattern) -> Rule { Country.new(plan_with([pattern])).rules[0] }

fn country_with(sources: [Text]) -> Country {
  Country.new(plan_with(sources.map(source => Pattern { digits: source })))
}

// Returns the pattern that wins.
fn winner(sources: [Text], digits: Str) -> Text? {
  country = country_with(sources)
  sources[try country.rules.find(try country.rule_for(digits))]
}

// The same, for a number that may be unfinished.
fn likeliest(sources: [Text], digits: Str) -> Text? {
  country = country_with(sources)
  sources[try country.rules.find(try country.likeliest_rule(digits))]
}

test "the most specific match wins, wherever it's listed" {
  var sources: List<Text> = ["xxx", "[1-3]xx", "2xx", "20x", "20x?"]
  sources.swap(each(0..5), each(0..5))
  expect winner(sources, "201") == "20x"
  expect winner(sources, "2011") == "20x?"
  expect winner(sources, "211") == "2xx"
  expect winner(sources, "311") == "[1-3]xx"
  expect winner(sources, "411") == "xxx"
  expect winner(sources, "20") is none
}

expect winner(["1x", "x1"], "11") == "1x" and winner(["x1", "1x"], "11") == "x1"
expect winner([], "11") is none

test "a whole match beats a more specific pattern that needs more digits" {
  var sources: List<Text> = ["xxx", "2xxx", "201x"]
  sources.swap(each(0..3), each(0..3))
  expect likeliest(sources, "201") == "xxx"
  expect likeliest(sources, each("20", "2015")) == "201x"
  expect likeliest(sources, "21") == "2xxx"
  expect likeliest(sources, "3015") is none
}

test "the national form is the prefix and the digits, unless it's given" {
  expect rule(Pattern { digits: "2 x" }).national == ["", "", " "]
  expect rule(Pattern { digits: "2 x", national: "(0x) x" }).national == ["(", "", ") "]
  expect rule(Pattern { digits: "2 x", national: "x-x" }).national == ["", "-"]
}

test "a form with too many digits, too few or other ones is refused" {
  national = each("x", "00xxx", "0xx", "1xxx", "03xx", "0xx?")
  expect rule(Pattern { digits: "2xx", national }) fails :national_mismatch(_)
  expect rule(Pattern {
    digits: "2[1-5]x",
    local: each("xxx", "xxxx", "1x", "x?"),
  }) fails :local_mismatch(_)
}

test "a plan's other mistakes are refused" {
  plan = plan_with([Pattern { digits: "xx", national: "xx" }])
  expect Country.new(Plan { ..plan, country_code: each("", "+44") }) fails :bad_country_code
  expect Country.new(Plan { ..plan, exit_prefix: "8~10" }) fails :bad_prefix("8~10")
  expect Country.new(Plan { ..plan, domestic_prefix: "O" }) fails :bad_prefix("O")
  expect Country.new(Plan {
    ..plan,
    extension_label: each("", " 1 ", "٣"),
  }) fails :bad_extension_label

  expect Country.new(Plan { ..plan, keeps_prefix_abroad: true }) fails :national_lacks_prefix("xx")
  expect rule(Pattern { digits: "2#" }) fails :bad_pattern("2#", :unexpected('#'))
}
