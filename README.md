# broadcast

This program simulates sending one announcement to a business's followers, who may number in the
millions. You give it a campaign, which has overlapping lists of followers and a *cap*, the most people
who may get the announcement. Simulated workers do the sending. They slow down and crash, and their
network loses, repeats and delays messages. Even so, nobody gets the announcement twice, in their quiet
hours or after opting out, and the cap is never exceeded. At the end, the program says what became of
every follower. Nothing is really sent.

## Running a campaign

The campaign in examples/bakery.json has eight followers and a cap of six.

    {
      "starts_at": "20:59",
      "cap": 6,
      "lists": {
        "regulars": ["minjun", "seoyeon", "jiwoo", "doyun"],
        "coupon_club": ["jiwoo", "hayoon", "minjun", "siwoo"],
        "newcomers": ["siwoo", "yuna", "eunwoo"]
      },
      "quiet_hours": {
        "seoyeon": "20:00-07:00",
        "doyun": "20:30-09:00",
        "hayoon": "21:00-08:00"
      },
      "opt_outs": {"jiwoo": 0, "yuna": 10}
    }

These commands build the program and run that campaign.

    stet build -o tmp/broadcast
    tmp/broadcast run examples/bakery.json --followers

The run prints each follower's outcome, the simulated times at which the campaign started and ended, and
the totals. Without `--followers`, it leaves out the followers' lines.

    minjun	delivered	day 1 20:59:00.068
    seoyeon	delivered	day 2 07:00:00.047
    jiwoo	opted out
    doyun	over the cap
    hayoon	delivered	day 1 20:59:00.072
    siwoo	delivered	day 1 20:59:00.091
    yuna	delivered	day 1 20:59:00.183
    eunwoo	delivered	day 1 20:59:00.198

    day 1 20:59:00.000 to day 2 07:00:00.109
    list entries             11
    cap                       6
    followers                 8
      delivered               6
      opted out               1
      over the cap            1

    portions granted          3
    sleepers set aside        2
    leftovers handed off      0
    uncertain sends checked   0
    worker slowdowns          0
    worker crashes            0
    messages sent            84
    messages lost             2

Five people got it at once. Seoyeon got the last place under the cap on waking at 07:00, before Doyun woke.

`--trace` prints every message and mishap as well, and `sample` makes up a campaign of any size. The
second of these commands takes a few seconds and about 300 MB.

    tmp/broadcast run examples/bakery.json --trace --workers 2 --portion 3 --crashes 40 --seed 3
    tmp/broadcast sample 1000000 | tmp/broadcast run -

`run --help` lists the options for nodes and faults, and the same seed always gives the same run. The exit
code is 1 for an invalid campaign, 2 for a bad option or a file that can't be read, and 3 if the output
can't be written.

For loading into another system, `run --outcomes` prints only each follower's name, a tab and their
outcome. It can't be used with `--followers` or `--trace`. Names are never quoted, and hold no tab or line
break, so **load it with quoting turned off** (in Python, `quoting=csv.QUOTE_NONE`). Otherwise a name that
starts with `"` can swallow the rows after it.

## How it works

A run has three kinds of *node*: one coordinator, several workers and several inboxes.

- The **coordinator** divides up the audience. A *portion* is a batch of followers that it hands to one
  worker. A *share* is the part of the cap that's lent with it, one *ticket* for each follower. A share
  that isn't used comes back, and goes to somebody else.
- A **worker** offers its tickets to the inboxes. A *sleeper* is a follower who can't be sent to just now,
  because of their quiet hours or the campaign's sending hours. The worker sets sleepers aside, and they
  get a new ticket later. If its time runs out, it hands back the *leftovers* that it hasn't sent. A crash
  wipes all that it knows but its latest portion's number.
- An **inbox** keeps the *mailboxes* of some followers, and accepts or refuses each of their tickets. Its
  answer is final.

A send is *uncertain* if its offer got no answer, or its worker crashed or went silent. It holds its share
until the coordinator has checked with the inbox. That check also cancels the ticket, so an offer that
turns up late can't spend a share that has moved on.

## Writing a campaign

A campaign is a JSON object. This one has every field.

    {
      "starts_at": "20:59",
      "cap": 2,
      "lists": {"regulars": ["민준", "서연"], "coupon_club": ["서연", "지우"]},
      "quiet_hours": {"서연": "20:00-07:00"},
      "opt_outs": {"지우": 0},
      "sending_hours": "08:00-21:00",
      "night_consent": ["민준"],
      "ends_at": "day 2 09:00",
      "reserved": ["서연"]
    }

`starts_at` is the time of day at which sending starts, and `lists` names the followers. A person may be on
several lists. The fields after `lists` are optional.

- `quiet_hours` gives the daily hours in which each person mustn't get the announcement.
- `opt_outs` says how many seconds after the start each person's inbox records their opt-out, so 0 is
  before anything is sent.
- `sending_hours` are the daily hours in which inboxes accept the announcement. They don't bind the people
  in `night_consent`. A moment is *open* for someone if it's outside their quiet hours, and the sending
  hours allow it or don't bind them. A sleeper comes back at their next open moment.
- `ends_at` is the deadline, on a day from 1 to 999, and has to be after the start, which is on day 1.
  From then on no inbox accepts the announcement. Uncertain sends are still checked, so a campaign may
  end after its deadline. It doesn't wait for that, or for anyone with no open moment before it.
- `reserved` names people for whom a place under the cap is kept from the start, and while they sleep.
  They're first in line, in the lists' order. Each has to be on a list, repeats count once, and there can't
  be more of them than the cap. Someone whose opt-out is at 0 counts toward that, but no place is kept for
  them. Any other place goes to somebody else only once its owner is found to have opted out, or has no
  open moment left before any deadline.

Names that are canonically equivalent in Unicode (equal in NFC), such as composed and decomposed Hangul,
are one person. Any other difference, such as case, inner spacing or full-width letters, makes two people. The
lists' first mention gives a person their place in line, and their spelling in the account and the trace.

A campaign is refused if a name on a list begins or ends with Unicode white space (which includes U+00A0 and
U+3000), U+200B, U+2060 or U+FEFF. Nothing is trimmed. **Other invisible differences still make two
people,** such as U+200B inside a name or U+3164 at its end, and then one's opt-out doesn't cover the other.
The lists' own names aren't held to these rules, and are compared byte for byte.

## Reading the account

Each follower has the first of these outcomes that applies.

1. `delivered` means that they got the announcement.
2. `opted out` means that they opted out at or before the campaign's end.
3. `unreachable` means that no time of day is open for them.
4. `over the cap` means that the deliveries equal the cap, and they aren't reserved.
5. `out of time` means that they had no open moment left before the deadline.

The first totals describe the audience. `list entries` counts every name on every list, and `followers`
counts each person once. The outcomes under it add up to that number. They include `unreachable` and
`out of time` only if the campaign has `sending_hours` or `ends_at`.

The other totals count events, so one follower may be in them several times.

- `portions granted` counts the portions that the coordinator handed out.
- `sleepers set aside` counts the times that a worker handed back a sleeper. It leaves out anyone who was
  passed over for having no open moment left.
- `leftovers handed off` counts the tickets that workers handed back because their time ran out.
- `uncertain sends checked` counts each ticket that an inbox was asked about, once, whether or not the
  question arrived.
- `worker slowdowns` and `worker crashes` count those faults.
- `messages sent` counts the messages between nodes, and `messages lost` counts those that didn't arrive.
  A message that the network repeats is counted as sent twice, since either copy can be lost.

## Limits

- **An opt-out after the start may not free a reserved place until its owner's next open moment.** The
  coordinator only learns of it when a send or a check runs into it. By then it can be too late for anybody
  else to use the place.
- **A very small cap behind very many sleepers moves slowly.** Each sleeper takes a share to a worker
  and back. With a cap of 1 and 100,000 sleepers listed first, the next follower waits nearly nine
  simulated hours. Behind a million, the sleepers wake first, and one of them gets it. The same goes for
  a cap with very few places that aren't reserved.
- **People who have opted out slow a very small cap as sleepers do.** Either delay can change who gets the
  announcement, or leave the cap unused at a deadline.
- **In a very large portion, a lost offer is repeated only after the rest.** So someone who is reserved can
  miss a close deadline, while others in their portion get the announcement.
- **A run is slow with `--loss` or `--outages` near 90.** Checks repeat every half second, so a
  follower takes nearly 2,000 messages, and 100,000 followers take about a minute to simulate.
- **A run is slow with `--delays` near 90, or with thousands of workers and a tiny cap at night.** The
  million sample takes about four minutes with `--delays 90`, and as long with 10,000 workers and a cap
  of 10 outside its sending hours.
- **A large audience is slow with very short sending hours.** Everyone who is left is set aside again
  each day. With one minute a day, the million sample takes 41 simulated days, and about ten seconds.

## What's proved

The proofs assume that the coordinator and the inboxes keep their state, and that a crashed worker
remembers its latest portion's number. They don't rule out a panic or a run that goes on forever. Nor do
they say that anyone is reached before a deadline: even someone who is reserved can miss their last open
moment while the workers are busy or failing.

**The nodes.** These hold for any number of nodes, and for any order of lost, repeated and late
messages and worker crashes. src/guarantees.stet states those about the cap, and src/safety.stet has
the argument.

- A mailbox accepts the announcement at most once, only at an open moment before any deadline, and never
  after it has recorded an opt-out. Otherwise it accepts any ticket that's newer than those it has canceled.
- The mailboxes never hold more announcements than the cap.
- A send that has arrived, or still could, holds its share or is counted as delivered.
- While the campaign is waiting for someone who is reserved, nobody else gets their place.
- The coordinator forgets nobody. Each waiting follower is in line for a portion, or set aside until a
  given time. Each ticket that's out has a time limit, or a reminder to check it.
- It only gives up on someone who has no open moment left before any deadline.
- A worker that asks for work is granted a portion if the cap has a place for somebody who is in line or
  due to wake, unless it's handing back leftovers. From the deadline on, no new portion is granted.
- Of those in line, a new portion takes the reserved first, and otherwise goes by the audience's order.
- No worker is dismissed before the campaign has finished, and after that no outcome changes.

**A run.** These hold for any campaign, options and seed. They begin at the decoded JSON
(src/form.stet), and end at the text of each follower's line (src/account.stet).

- The audience has everyone who is on a list, once, however their name is composed, and nobody else.
  A decoded campaign is refused just when a field names someone who is on no list, its quiet hours or
  its opt-outs name one person twice, it reserves more people than its cap, or its deadline isn't after
  its start.
- Each person has the quiet hours, the night consent, the reservation and the opt-out that were written for
  any spelling of their name, and no others. The nodes work from the campaign's own hours, deadline, cap
  and reservations, less the reservations of those who opted out at 0. No place is ever kept for them.
- By the simulation's clock, nobody gets it in their quiet hours, outside the sending hours unless they
  consented, from the deadline on, or from their opt-out's time on.
- If the cap has room at the end, whoever went without had opted out by then, or has no open moment from
  then until any deadline. For someone who is reserved, that holds even if the cap is full.
- If a run ends, its campaign has finished, so there's an account to give.
- A line says `delivered`, with the time, just when that follower's mailbox has it. Otherwise it has the
  first outcome above that applies, counting deliveries by the mailboxes. A line of `--outcomes` is the
  same, without the time. Nobody who is reserved is ever `over the cap`.
- The count behind each outcome's total is the number of followers with that outcome. Without sending
  hours or a deadline, nobody is `unreachable` or `out of time`.

## What's only tested

- Only tests show that a run ends, and how soon. They check that a worker gets its portion and works
  through it, that sleepers are set aside just until they wake, that leftovers move on, and that checks
  are repeated until they're answered. They also check that workers stop at the deadline, and that a
  campaign ends as soon as there's nobody to wait for.
- Decoding the JSON and its days and times is only tested, as is passing on the command's options. Names,
  times and the ranges of numbers are checked at run time, as they're read. That includes refusing a padded
  name.
- The wording of refusals is only tested, along with the names in them.
- Only tests show that the audience is in the order of the lists, that each line has the right person's
  name in their first spelling, and that mixed spellings change no output.
- The simulated faults are only tested.
- Printing is only tested. That covers printing each line once, the writing of times, the table of totals
  with its counts of events, and the trace, with the reason that it gives for a refused offer.

The tests audit the inboxes after generated campaigns and storms of faults, and compare the command's
output with a plain model. test/large.py audits the printed lines and outcome totals of a million
followers, of a stormy campaign in which many opt out only after its end, and of one in mixed spellings.
It does the same with sending hours and a deadline, for a million followers and in a storm.
test/reserved.py audits a million of whom a tenth are reserved, with and without a deadline.

## Finding your way in the code

All of these files are in src/.

- main.stet is the command. form.stet reads the JSON into the `Campaign` of campaign.stet, and refusal.stet
  says why it couldn't. sample.stet makes up campaigns, and clock.stet has the rules about hours.
- coordinator.stet, worker.stet and inbox.stet are the nodes, and protocol.stet has their messages. The
  coordinator keeps the cap in ledger.stet, the waiting followers in line.stet, and what it's waiting to hear
  about in watchlist.stet.
- cluster.stet joins the nodes, and simulation.stet drives them, with network.stet and agenda.stet.
- account.stet decides the outcomes and writes the totals, and timeline.stet writes the trace.
- A module's tests are beside it. spellings.tests, timing.tests, reservations.tests and model.tests run the
  whole command. helpers.tests, command.tests and audit.tests hold what the tests share.

To check a change, run `stet prove --thorough` and then `stet test --thorough --scripts`.
