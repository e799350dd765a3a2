# broadcast

Simulates how workers send one announcement to a huge audience, over a network that loses, repeats
and delays messages, while they slow down and crash. It honors opt-outs, quiet hours, sending hours,
a deadline, a firm cap and reserved places under it, and ends by accounting for every follower.

    stet build -o tmp/broadcast
    tmp/broadcast run examples/bakery.json --followers
    tmp/broadcast run examples/bakery.json --trace --workers 2 --portion 3 --crashes 40 --seed 3
    tmp/broadcast sample 1000000 | tmp/broadcast run -

The first run prints each follower's outcome, and then totals. The second tells of every message. The
third takes about two seconds and 300 MB. `run --help` lists the options for nodes and faults, and
the same seed always gives the same run. The exit code is 1 for an invalid campaign, 2 for a bad
option or a file that can't be read, and 3 if the output can't be written.

For loading into another system, `run --outcomes` prints only each follower's name, a tab and their
outcome. It can't be used with `--followers` or `--trace`. Names are never quoted, and hold no tab or line
break, so **load it with quoting turned off** (in Python, `quoting=csv.QUOTE_NONE`). Otherwise a name that
starts with `"` can swallow the rows after it.

## A campaign

    {
      "starts_at": "20:59",
      "cap": 2,
      "lists": {"regulars": ["민준", "서연"], "coupon_club": ["서연", "지우"]},
      "quiet_hours": {"서연": "20:00-07:00"},
      "opt_outs": {"지우": 0},
      "sending_hours": "08:00-21:00",
      "night_consent": ["민준"],
      "ends_at": "day 2 09:00",
      "reserved": ["서연"]
    }

The fields after `lists` are optional.

- `opt_outs` says how many seconds after the start each person's inbox records their opt-out, so 0 is
  before anything is sent.
- `sending_hours` are the daily hours in which inboxes accept the announcement. They don't bind the people
  in `night_consent`. A moment is *open* for someone if it's outside their quiet hours, and the sending
  hours allow it or don't bind them. A sleeper comes back at their next open moment.
- `ends_at` is the deadline, on a day from 1 to 999, and has to be after the start, which is on day 1.
  From then on no inbox accepts the announcement. Uncertain sends are still checked, so a campaign may
  end after its deadline. It doesn't wait for that, or for anyone with no open moment before it.
- `reserved` names people for whom a place under the cap is kept from the start, and while they sleep.
  They're first in line, in the lists' order. Each has to be on a list, repeats count once, and there can't
  be more of them than the cap. Someone whose opt-out is at 0 counts toward that, but no place is kept for
  them. Any other place goes to somebody else only once its owner is found to have opted out, or has no
  open moment left before any deadline.

Each follower has the first of these outcomes that applies. The totals have rows for `unreachable` and
`out of time` only if the campaign has `sending_hours` or `ends_at`.

1. `delivered`.
2. `opted out`, at or before the campaign's end.
3. `unreachable`: no time of day is open for them.
4. `over the cap`: the deliveries equal the cap, and they aren't reserved.
5. `out of time`.

Names that are canonically equivalent in Unicode (equal in NFC), such as composed and decomposed Hangul,
are one person. Any other difference, such as case, inner spacing or full-width letters, makes two people. The
lists' first mention gives a person their place in line, and their spelling in the account and the trace.

A campaign is refused if a name on a list begins or ends with Unicode white space (which includes U+00A0 and
U+3000), U+200B, U+2060 or U+FEFF. Nothing is trimmed, and the lists' own names aren't held to this. **Other
invisible differences still make two people,** such as U+200B inside a name or U+3164 at its end, and then
one's opt-out doesn't cover the other.

## How it works

- The **coordinator** (src/coordinator.stet) lends each worker a portion of the audience, with one
  *ticket* for each follower in it. A ticket is one unit of the cap.
- A **worker** (src/worker.stet) sets sleepers aside and offers its other tickets to the inboxes. If
  its time runs out, it hands back the leftovers. A crash wipes all but its latest portion's number.
- An **inbox node** (src/inbox.stet) accepts or refuses each ticket. Its answer is final.
- A ticket is *uncertain* if its offer got no answer, or its worker crashed or went silent. It holds
  its share until the coordinator has checked with the inbox. That check also cancels the ticket, so
  an offer that turns up late can't spend a share that has moved on.

src/cluster.stet joins the nodes, and src/simulation.stet drives them.

## Limits

- **An opt-out after the start may not free a reserved place until its owner's next open moment.** The
  coordinator only learns of it when a send or a check runs into it. By then it can be too late for anybody
  else to use the place.
- **A very small cap behind very many sleepers moves slowly.** Each sleeper takes a share to a worker
  and back. With a cap of 1 and 100,000 sleepers listed first, the next follower waits nearly nine
  simulated hours. Behind a million, the sleepers wake first, and one of them gets it. The same goes for
  a cap with very few places that aren't reserved.
- **So does a run with `--loss` or `--outages` near 90.** Checks repeat every half second, so a
  follower takes nearly 2,000 messages, and 100,000 followers take about a minute to simulate.
- **So does a large audience with very short sending hours.** Everyone who is left is set aside again
  each day. With one minute a day, the million sample takes 41 simulated days, and about ten seconds.

## What's proved

The proofs assume that the coordinator and the inboxes keep their state, and that a crashed worker
remembers its latest portion's number. They don't rule out a panic or a run that goes on forever. Nor do
they say that anyone is reached before a deadline: even someone who is reserved can miss their last open
moment while the workers are busy or failing.

**The nodes.** These hold for any number of nodes, and for any order of lost, repeated and late
messages and worker crashes. src/guarantees.stet states those about the cap, and src/safety.stet has
the argument.

- A mailbox accepts the announcement at most once, only at an open moment before any deadline, and never
  after it has recorded an opt-out. Otherwise it accepts any ticket that's newer than those it has canceled.
- The mailboxes never hold more announcements than the cap.
- A send that has arrived, or still could, holds its share or is counted as delivered.
- While the campaign is waiting for someone who is reserved, nobody else gets their place.
- The coordinator forgets nobody. Each waiting follower is in line for a portion, or set aside until a
  given time. Each ticket that's out has a time limit, or a reminder to check it.
- It only gives up on someone who has no open moment left before any deadline.
- A worker that asks for work is granted a portion if the cap has a place for somebody who is in line or
  due to wake, unless it's handing back leftovers. From the deadline on, no new portion is granted.
- Of those in line, a new portion takes the reserved first, and otherwise goes by the audience's order.
- No worker is dismissed before the campaign has finished, and after that no outcome changes.

**A run.** These hold for any campaign, options and seed. They begin at the decoded JSON
(src/campaign.stet), and end at the text of each follower's line (src/account.stet).

- The audience has everyone who is on a list, once, however their name is composed, and nobody else.
  A decoded campaign is refused just when a field names someone who is on no list, its quiet hours or
  its opt-outs name one person twice, it reserves more people than its cap, or its deadline isn't after
  its start.
- Each person has the quiet hours, the night consent, the reservation and the opt-out that were written for
  any spelling of their name, and no others. The nodes work from the campaign's own hours, deadline, cap
  and reservations, less the reservations of those who opted out at 0. No place is ever kept for them.
- By the simulation's clock, nobody gets it in their quiet hours, outside the sending hours unless they
  consented, from the deadline on, or from their opt-out's time on.
- If the cap has room at the end, whoever went without had opted out by then, or has no open moment from
  then until any deadline. For someone who is reserved, that holds even if the cap is full.
- If a run ends, its campaign has finished, so there's an account to give.
- A line says `delivered`, with the time, just when that follower's mailbox has it. Otherwise it has the
  first outcome above that applies, counting deliveries by the mailboxes. A line of `--outcomes` is the
  same, without the time. Nobody who is reserved is ever `over the cap`.
- The count behind each outcome's total is the number of followers with that outcome. Without sending
  hours or a deadline, nobody is `unreachable` or `out of time`.

## What's only tested

- That a run does end, and how soon. So it's only tested that a worker gets its portion and works
  through it, that sleepers are set aside just until they wake, that leftovers move on, and that checks
  are repeated until they're answered. So is that workers stop at the deadline, and that a campaign ends
  as soon as there's nobody to wait for.
- Decoding the JSON and its days and times, and passing on the command's options. Names, times and the
  ranges of numbers are checked at run time, as they're read. That includes refusing a padded name.
- The wording of refusals, and the names in them.
- That each line has the right person's name, in their first spelling, and that mixed spellings change no
  output.
- That the audience is in the order of the lists, and that workers set sleepers aside.
- The simulated faults.
- Printing each line once, the writing of times, the table of totals, and the trace, with the reason that
  it gives for a refusal.

The tests audit the inboxes after generated campaigns and storms of faults, and compare the command's
output with a plain model. test/large.py audits the printed lines and outcome totals of a million
followers, of a stormy campaign in which many opt out only after its end, and of one in mixed spellings.
It does the same with sending hours and a deadline, for a million followers and in a storm.
test/reserved.py audits a million of whom a tenth are reserved, with and without a deadline.
