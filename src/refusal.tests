// Which campaigns the command refuses, and what it says of them.
import system
import server/scenarios
import ./command { refusal, run_campaign }
import ./helpers { json_object, minjun, minjun_decomposed, noon_campaign }
import ./main { with_tool }

const padded = "can't begin or end with white space, U+200B, U+2060 or U+FEFF"
const bad_hours = "must be two different times, as in 21:00-08:00"

fn expect_refusal_names(at_fault: Str, fields: Str) {
  ended = run_campaign(noon_campaign([`"lists": {"a": ["a"]}`, fields]))
  expect ended.exit_code == 1 and ended.stdout == "" and ended.stderr.contains(at_fault)
}

test "an invalid campaign exits with 1, and says where" with scenarios {
  (field, message) = each(
    (`"opt_outs": {"서연": 0}`, `opt_outs names "서연", who isn't on any list`),
    (`"quiet_hours": {"민준": "9-5"}`, `"quiet_hours.민준": ` + bad_hours),
  )
  campaign = noon_campaign([`"lists": {"all": ["민준"]}`, field])
  with_tool(() => { expect run_campaign(campaign) == refusal(message) })
}

test "a bad value in an optional field exits with 1, and names the field" with scenarios {
  (field, value) = each(
    ("sending_hours", `"08:00-08:00"`),
    ("sending_hours", `"8-21"`),
    ("sending_hours", "null"),
    ("night_consent", `["b"]`),
    ("night_consent", `["a", 1]`),
    ("night_consent", `"a"`),
    ("night_consent", "null"),
    ("ends_at", `"day 1 12:00"`),
    ("ends_at", `"day 1 11:59"`),
    ("ends_at", `"day 1000 12:00"`),
    ("ends_at", "null"),
    ("reserved", `"a"`),
    ("reserved", "null"),
    ("reserved", `["a", 1]`),
    ("reserved", `[null]`),
    ("reserved", `{"a": true}`),
  )
  with_tool(() => { expect_refusal_names(field, "\"{field}\": {value}") })
}

test "a misspelled opt-out is refused, whether the slip is in the field or the name"
    with scenarios {
  (fields, at_fault) = each(
    (`"optouts": {"a": 0}`, "optouts"),
    (`"quiet_hours": {"a": "21:00-07:00"}, "opt_outs": {"A": 0}`, "opt_outs"),
  )
  with_tool(() => { expect_refusal_names(at_fault, fields) })
}

test "a field that names one person in two spellings is refused" with scenarios {
  (field, first, second) = each(
    ("opt_outs", "0", "60"),
    ("opt_outs", "0", "0"),
    ("quiet_hours", `"21:00-07:00"`, `"21:00-07:00"`),
  )
  campaign = """
    \{
      "starts_at": "12:00", "cap": 5,
      "lists": \{"a": ["{minjun}", "{minjun_decomposed}"]},
      "{field}": \{"{minjun}": {first}, "{minjun_decomposed}": {second}}
    }
    """
  message = "{field} names \"{minjun}\" twice, in different Unicode spellings"
  with_tool(() => { expect run_campaign(campaign) == refusal(message) })
}

test "reserving too many people, or someone on no list, exits with 1" with scenarios {
  (value, message) = each(
    (`["a", "b"]`, "reserved names more people (2) than the cap (1)"),
    (`["z"]`, `reserved names "z", who isn't on any list`),
  )
  campaign = noon_campaign([`"lists": {"x": ["a", "b"]}`, "\"reserved\": {value}"])
  with_tool(() => { expect run_campaign(campaign) == refusal(message) })
}

test "someone who opted out before the start still counts toward too many reserved" with scenarios {
  campaign = """
    \{
      "starts_at": "12:00", "cap": 1, "lists": \{"x": ["a", "b"]},
      "reserved": ["a", "b"], "opt_outs": \{"a": 0}
    }
    """
  with_tool(() => {
    expect run_campaign(campaign) == refusal("reserved names more people (2) than the cap (1)")
  })
}

test "a padded name is refused, whether or not another name resembles it" with scenarios {
  (fields, entry) = each(
    (
      `"lists": {"regulars": ["민준"], "coupon_club": ["서연", "민준 "]}, "opt_outs": {"민준": 0}`,
      "coupon_club[1]",
    ),
    (`"lists": {"regulars": ["\ufeff\ubbfc\uc900", "\uc11c\uc5f0"]}`, "regulars[0]"),
  )
  campaign = json_object([`"starts_at": "12:00", "cap": 5`, fields])
  with_tool(() => {
    expect run_campaign(campaign) == refusal("\"lists.{entry}\": {padded}")
  })
}

test "a refusal shows a name that the JSON writes with escapes" with scenarios {
  (fields, message) = each(
    (
      `"lists": {"x": ["\ubbfc\uc900"]}, "quiet_hours": {"\ubbfc\uc900": "22:00-24:00"}`,
      `"quiet_hours.민준": ` + bad_hours,
    ),
    (
      `"lists": {"\ub2e8\uace8": ["\ubbfc\uc900", "\uc11c\uc5f0\u3000"]}`,
      `"lists.단골[1]": ` + padded,
    ),
    (`"lists": {}, "quiet_hours": {"a \"b\"": ""}`, `"quiet_hours.a \"b\"": ` + bad_hours),
  )
  campaign = noon_campaign([fields])
  with_tool(() => { expect run_campaign(campaign) == refusal(message) })
}

// Returns a JSON string in which every character is a `\u` escape, or a pair of them.
fn fully_escaped(name: Str) -> Text {
  var units = List<Int>()
  for c in name.chars {
    beyond = Int(c) - 0x10000
    if beyond < 0 {
      units.push(Int(c))
    } else {
      units.append([0xd800 + beyond / 1024, 0xdc00 + beyond % 1024])
    }
  }

  "\"{units.map(unit => "\\u{unit.hex(4)}").join("")}\""
}

// Each way for a refusal to name a key of the JSON. NAME stands for that key.
const faults_at_a_key: List<(Text, Text)> = [
  (`{"quiet_hours": {NAME: ""}}`, `"quiet_hours.NAME": ` + bad_hours),
  (`{"opt_outs": {NAME: 1e0}}`, `"opt_outs.NAME": can't have an exponent`),
  (`{"opt_outs": {NAME: 0, NAME: 0}}`, `"opt_outs.NAME": appears twice`),
  (`{"lists": {NAME: [], NAME: []}}`, `"lists.NAME": appears twice`),
  (`{"lists": {NAME: ["a", "b "]}}`, `"lists.NAME[1]": ` + padded),
  (`{"lists": {NAME: ["\ud800"]}}`, `"lists.NAME[0]": has half of a surrogate pair`),
  ("\{\n  NAME: 0}", `"NAME": line 2: the name at column 3 isn't allowed here`),
]

fn check_refusals_show(name: Str) {
  quoted = json.quote(name)
  shown = "{system.unquoted_line(quoted[1..quoted.size - 1].replace("\u{7f}", `\u007f`))}"
  expect not shown.chars.any(c => c.is_unsafe_to_print())
  with_tool(() => {
    for (campaign, message) in faults_at_a_key {
      for written in [quoted, fully_escaped(name)] {
        // If an unknown field's name has quotes inside it, the decoder points to the last of them.
        column = 3 + written[..written.size - 1].cut_last('"').0.char_count()
        expect run_campaign(campaign.replace("NAME", written))
          == refusal(message.replace("column 3", "column {column}").replace("NAME", shown))
      }
    }
  })
}

type FewChars = List<Char> where it.size <= 12

test "every refusal shows a name alike, however the JSON writes it" (chars: FewChars)
    with scenarios {
  check_refusals_show("민준" + chars.map(c => "{c}").join(""))
}

test "every refusal escapes a name's quotes, backslashes and control characters" with scenarios {
  check_refusals_show(each(`민준"`, `a "b"`, `a\u0041\`, "a\n\u{1b}\u{7f}\u{85}\u{202e}"))
}

test "escapes don't make a refusal cut a name any shorter" with scenarios {
  with_tool(() => {
    for length in 1..=40 {
      name = "민".repeat(length)
      shown = if length <= 33 { name } else { "민".repeat(33) + "..." }
      for (campaign, message) in faults_at_a_key {
        expect run_campaign(campaign.replace("NAME", fully_escaped(name)))
          == refusal(message.replace("NAME", shown))
      }
    }
  })
}
