// Runs of the command on campaigns that spell one person's name in several ways.
import json
import server/scenarios { CommandResult }
import ./clock { TimeOfDay }
import ./command { account_of, output_of, printed_total, run_campaign }
import ./form { Form, Name }
import ./helpers { SmallCap, hours, jiwoo, jiwoo_decomposed, minjun, minjun_decomposed, seoyeon }
import ./helpers { seoyeon_decomposed }
import ./main { with_tool }

test "an opt-out covers a person however each list spells them" with scenarios {
  campaign = """
    \{
      "starts_at": "12:00", "cap": 5,
      "lists": \{"a": ["{minjun}"], "b": ["{minjun_decomposed}"]},
      "opt_outs": \{"{minjun}": 0}
    }
    """
  expected = """
    {minjun}\topted out

    day 1 12:00:00.000 to day 1 12:00:00.097
    list entries              2
    cap                       5
    followers                 1
      delivered               0
      opted out               1
      over the cap            0

    portions granted          1
    sleepers set aside        0
    leftovers handed off      0
    uncertain sends checked   0
    worker slowdowns          0
    worker crashes            0
    messages sent            34
    messages lost             0

    """
  with_tool(() => { expect account_of(campaign) == expected })
}

test "a person keeps their first spelling, and case or width makes another person" with scenarios {
  campaign = """
    \{
      "starts_at": "22:00", "cap": 5,
      "lists": \{
        "a": ["{seoyeon_decomposed}", "Zo\u{e9}", "{jiwoo}"],
        "b": ["{seoyeon}", "Zoe\u{301}", "zo\u{e9}", "\u{ff3a}o\u{e9}"]
      },
      "quiet_hours": \{"{seoyeon}": "21:00-07:00"},
      "opt_outs": \{"{jiwoo_decomposed}": 0}
    }
    """
  expected = """
    {seoyeon_decomposed}\tdelivered\tday 2 07:00:00.069
    Zo\u{e9}\tdelivered\tday 1 22:00:00.068
    {jiwoo}\topted out
    zo\u{e9}\tdelivered\tday 1 22:00:00.072
    \u{ff3a}o\u{e9}\tdelivered\tday 1 22:00:00.091

    day 1 22:00:00.000 to day 2 07:00:00.114
    list entries              7
    cap                       5
    followers                 5
      delivered               4
      opted out               1
      over the cap            0

    portions granted          2
    sleepers set aside        1
    leftovers handed off      0
    uncertain sends checked   0
    worker slowdowns          0
    worker crashes            0
    messages sent            79
    messages lost             1

    """
  with_tool(() => { expect account_of(campaign) == expected })
}

// Each row is one person, with canonically equivalent spellings. The last four only resemble Zoé.
const spellings: List<List<Name>> = [
  [minjun, minjun_decomposed, "\u{bbf8}\u{11ab}\u{c900}"],  // The third is partly composed.
  ["\u{91d1}", "\u{f90a}"],  // Korean character sets have this hanja twice.
  ["Vi\u{1ec7}t", "Vie\u{323}\u{302}t", "Vie\u{302}\u{323}t"],  // The marks come in either order.
  ["Zo\u{e9}", "Zoe\u{301}"],
  ["zo\u{e9}", "zoe\u{301}"],
  ["\u{ff3a}o\u{e9}", "\u{ff3a}oe\u{301}"],
  ["Zo \u{e9}", "Zo e\u{301}"],
  ["Zoe"],
]

data Mention { number: u8, way: u8 }

fn Mention.person(self) -> Int { @number % spellings.size }
fn Mention.name(self) -> Name { spellings[@person()][@way % spellings[@person()].size] }

// The lists' own names are equivalent too, but they aren't people, so they stay two lists.
fn campaign_naming(lists: [List<Name>; 2], sleepers: [Name], leavers: [Name], cap: Size) -> Text {
  json.encode(Form {
    starts_at: TimeOfDay { minute: 22 * 60 },
    cap,
    lists: Map.of_pairs([("caf\u{e9}", lists[0]), ("cafe\u{301}", lists[1])]),
    quiet_hours: Map.of(sleepers, name => (Text(name), hours("21:00-07:00"))),
    opt_outs: Map.of(leavers, name => (Text(name), 0)),
  })
}

fn as_written(mentions: [Mention]) -> List<Name> { mentions.map(mention => mention.name()) }

fn as_first_listed(mentions: [Mention], first_names: Map<Int, Name>) -> List<Name> {
  mentions.map(mention => first_names[mention.person()])
}

type Mentions = List<Mention> where it.size <= 8
type FewMentions = List<Mention> where it.size <= 3

test "mixed spellings give the run that each person's first spelling would" (
  lists: [Mentions; 2],
  sleepers: FewMentions,
  leavers: FewMentions,
  way: u8,
  cap: SmallCap,
  seed: u32,
) with scenarios {
  // Everyone who has a setting is listed, though perhaps in another spelling.
  front = lists[0]
  back = lists[1] + (sleepers + leavers).map(mention => Mention { ..mention, way })
  var first_names = Map<Int, Name>()
  for mention in front + back {
    _ = first_names.get_or_insert(mention.person(), mention.name())
  }

  mixed = campaign_naming(
    [as_written(front), as_written(back)],
    as_written(sleepers),
    as_written(leavers),
    cap,
  )
  uniform = campaign_naming(
    [as_first_listed(front, first_names), as_first_listed(back, first_names)],
    as_first_listed(sleepers, first_names),
    as_first_listed(leavers, first_names),
    cap,
  )
  options = "--followers --trace --workers 2 --portion 3 --crashes 20 --seed {seed}"
  with_tool(() => {
    ended = run_campaign(mixed, options)
    for (field, mentions) in [("quiet_hours", sleepers), ("opt_outs", leavers)] {
      for number, later in mentions {
        earlier = mentions[..number].first_where(each => each.person() == later.person())
        if earlier is some(first) and first.name() != later.name() {
          expect ended.exit_code == 1 and ended.stdout == ""
          expect ended.stderr.contains("{field} names \"{first_names[later.person()]}\" twice")
          return
        }
      }
    }

    expect ended == CommandResult { stdout: output_of(uniform, options) }
    names = ended.stdout.lines().filter(line => line.has('\t')).map(line => line.cut('\t').0)
    expect names.join("|") == first_names.values().join("|")
    expect printed_total(ended.stdout, "list entries") == front.size + back.size
  })
}
