import ./helpers { at, hours, json_object }

fn read_with(fields: Str) -> Campaign {
  read_campaign(json_object([`"starts_at": "20:00", "cap": 2`, fields]))
}

test "a person on several lists is in the audience once, at their first place" {
  campaign =
    read_with(`"lists": {"vip": ["서연", "민준", "서연"], "all": ["지우", "민준"], "new": []}`)
  expect campaign.audience.keys() == ["서연", "민준", "지우"] and campaign.listings == 5
}

test "quiet hours and opt-outs go to the people that they name" {
  campaign = read_with(
    `"lists": {"all": ["a", "b"]}, "quiet_hours": {"b": "21:00-08:00"}, "opt_outs": {"a": 60}`
  )
  expect campaign.audience["a"] == Person { opts_out_at: at("20:01") }
  expect campaign.audience["b"] == Person { quiet: hours("21:00-08:00") }
}

test "a setting for someone who isn't listed is refused" {
  expect read_with(`"lists": {"all": ["a"]}, "opt_outs": {"A": 0}`) fails :not_listed(_, _)
  expect read_with(`"lists": {}, "quiet_hours": {"a": "21:00-08:00"}`) fails :not_listed(_, _)
}

test "a misspelled, repeated or malformed field is refused" {
  fields = each(
    `"lists": {"all": ["a"]}, "optouts": {"a": 0}`,
    `"lists": {"all": ["a"], "all": ["b"]}`,
    `"lists": {"all": ["a"]}, "opt_outs": {"a": 0, "a": 99}`,
    `"lists": {"all": ["a"]}, "opt_outs": {"a": 0}, "opt_outs": {}`,
    `"lists": {"all": ["a"]}, "opt_outs": {"a": -1}`,
    `"lists": {"all": ["a"]}, "quiet_hours": {"a": "9-17"}`,
    `"lists": {"all": [""]}`,
    `"lists": {"all": ["a\nb"]}`,
    `"lists": {"all": ["a\tb"]}`,
    `"lists": {"all": ["a\u001b"]}`,
  )
  expect read_with(fields) fails json.Error { .. }
}

test "one person can have both quiet hours and an opt-out" {
  campaign = read_with(
    `"lists": {"all": ["a", "b"]}, "quiet_hours": {"a": "21:00-08:00"}, "opt_outs": {"a": 86400}`
  )
  expect campaign.audience["a"]
    == Person { quiet: hours("21:00-08:00"), opts_out_at: at("20:00") + 24h }
  expect campaign.audience["b"] == Person {}
}

// Unicode's White_Space, written out from the standard, and then the three that have no width.
const padding = "\t\n\u{b}\u{c}\r \u{85}\u{a0}\u{1680}\u{2000}\u{2001}\u{2002}\u{2003}\u{2004}"
  + "\u{2005}\u{2006}\u{2007}\u{2008}\u{2009}\u{200a}\u{2028}\u{2029}\u{202f}\u{205f}\u{3000}"
  + "\u{200b}\u{2060}\u{feff}"

// Returns the name that the account would show, or none if a list can't have it.
fn listed_as(name: Str) -> Text? {
  campaign = read_with("\"lists\": \{\"all\": [{json.quote(name)}]}") catch _ { return none }
  Text(campaign.name(0))
}

fn check_names_with(c: Char) {
  for name in ["{c}", "{c}민준", "민준{c}", "민{c}준"] {
    is_padded = name != "민{c}준" and padding.contains("{c}")
    is_refused = is_padded or c.is_unsafe_to_print()
    expect listed_as(name) == if is_refused { none } else { some(name) }
  }
}

test "a name is refused just for a control character, or for padding at either end" {
  for code in 0..=0xffff {
    if Char.of(u32(code)) is some(c) { check_names_with(c) }
  }
}

test "the same rule for names holds anywhere in Unicode" (c: Char) { check_names_with(c) }
