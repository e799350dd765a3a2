# broadcast

Simulates how workers send one announcement to a huge audience, over a network that loses, repeats
and delays messages, while they slow down and crash. It honors opt-outs, quiet hours and a firm cap,
and ends by accounting for every follower.

    stet build -o tmp/broadcast
    tmp/broadcast run examples/bakery.json --followers
    tmp/broadcast run examples/bakery.json --trace --workers 2 --portion 3 --crashes 40 --seed 3
    tmp/broadcast sample 1000000 | tmp/broadcast run -

The first run prints each follower's outcome, and then totals. The second tells of every message. The
third takes about two seconds and 300 MB. `run --help` lists the options for nodes and faults, and
the same seed always gives the same run. The exit code is 1 for an invalid campaign, 2 for a bad
option or a file that can't be read, and 3 if the output can't be written.

## A campaign

    {
      "starts_at": "20:59",
      "cap": 2,
      "lists": {"regulars": ["민준", "서연"], "coupon_club": ["서연", "지우"]},
      "quiet_hours": {"서연": "20:00-07:00"},
      "opt_outs": {"지우": 0}
    }

The last two fields are optional. `opt_outs` says how many seconds after the start each person's inbox
records their opt-out, so 0 is before anything is sent. Each follower ends up as `delivered`,
`opted out` or `over the cap`.

Names that are canonically equivalent in Unicode (equal in NFC), such as composed and decomposed Hangul,
are one person. Any other difference, such as case, spacing or full-width letters, makes two people. The
lists' first mention gives a person their place in line, and their spelling in the account and the trace.

## How it works

- The **coordinator** (src/coordinator.stet) lends each worker a portion of the audience, with one
  *ticket* for each follower in it. A ticket is one unit of the cap.
- A **worker** (src/worker.stet) sets sleepers aside and offers its other tickets to the inboxes. If
  its time runs out, it hands back the leftovers. A crash wipes all but its latest portion's number.
- An **inbox node** (src/inbox.stet) accepts or refuses each ticket. Its answer is final.
- A ticket is *uncertain* if its offer got no answer, or its worker crashed or went silent. It holds
  its share until the coordinator has checked with the inbox. That check also cancels the ticket, so
  an offer that turns up late can't spend a share that has moved on.

src/cluster.stet joins the nodes, and src/simulation.stet drives them.

## Limits

- **A very small cap behind very many sleepers moves slowly.** Each sleeper takes a share to a worker
  and back. With a cap of 1 and 100,000 sleepers listed first, the next follower waits nearly nine
  simulated hours. Behind a million, the sleepers wake first, and one of them gets it.
- **So does a run with `--loss` or `--outages` near 90.** Checks repeat every half second, so a
  follower takes nearly 2,000 messages, and 100,000 followers take about a minute to simulate.

## What's proved

The proofs assume that the coordinator and the inboxes keep their state. They're about calls that
return, so they don't rule out a panic or a run that goes on forever.

**The nodes.** These hold for any number of nodes, and for any order of lost, repeated and late
messages and worker crashes. src/guarantees.stet states those about the cap, and src/safety.stet has
the argument.

- A mailbox accepts the announcement at most once, never in its quiet hours, and never after it has
  recorded an opt-out. Otherwise it accepts any ticket that's newer than those it has canceled.
- The mailboxes never hold more announcements than the cap.
- A send that has arrived, or still could, holds its share or is counted as delivered.
- The coordinator forgets nobody. Each waiting follower is in line for a portion, or set aside until a
  given time. Each ticket that's out has a time limit, or a reminder to check it.
- If the cap has room, and somebody is in line or their time has come, the coordinator answers a request
  for work with a portion, unless the worker is handing back leftovers.
- No worker stops before the campaign has finished, and after that no outcome changes.

**A run.** These hold for any campaign, options and seed. They begin at the decoded JSON
(src/campaign.stet), and end at the text of each follower's line (src/account.stet).

- The audience has everyone who is on a list, once, however their name is composed, and nobody else.
  A decoded campaign is refused just when its quiet hours or its opt-outs name someone who is on no
  list, or name one person twice.
- Each person has the quiet hours and the opt-out that were written for any spelling of their name, and
  no others. The nodes have those quiet hours, and the campaign's own cap.
- By the simulation's clock, nobody gets it in those hours, or from their opt-out's time on.
- If a run ends, its campaign has finished, so there's an account to give.
- A line says `delivered`, with the time, just when that follower's mailbox has it. Otherwise it says
  `opted out` if their opt-out came at or before the campaign's end, and `over the cap` if it didn't. In
  that last case, the mailboxes hold exactly as many as the cap.
- The count behind each of those three totals is the number of followers with that outcome.

## What's only tested

- That a run does end, and how soon. So it's only tested that a worker gets its portion and works
  through it, that sleepers are set aside just until they wake, that leftovers move on, and that checks
  are repeated until they're answered.
- Decoding the JSON and its times of day, and passing on the command's options. Names, times and the
  ranges of numbers are checked at run time, as they're read.
- That each person is printed in their first spelling, and that mixed spellings change no output.
- That shares go out in the order of the lists, and that workers set sleepers aside.
- The simulated faults.
- Printing each line once, the writing of times, the table of totals, and the trace.

The tests audit the inboxes after generated campaigns and storms of faults, and compare the command's
output with a plain model. test/large.py audits the printed lines and outcome totals of a million
followers, of a stormy campaign in which many opt out only after its end, and of one in mixed spellings.
