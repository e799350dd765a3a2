# broadcast

Simulates how workers send one announcement to a huge audience, over a network that loses, repeats
and delays messages, while they slow down and crash. It honors opt-outs, quiet hours and a firm cap,
and ends by accounting for every follower.

    stet build -o tmp/broadcast
    tmp/broadcast run examples/bakery.json --followers
    tmp/broadcast run examples/bakery.json --trace --workers 2 --portion 3 --crashes 40 --seed 3
    tmp/broadcast sample 1000000 | tmp/broadcast run -

The first run prints each follower's outcome, and then totals. The second tells of every message. The
third takes about two seconds and 300 MB. `run --help` lists the options for nodes and faults, and
the same seed always gives the same run. The exit code is 1 for an invalid campaign, and 2 for a bad
option or a file that can't be read.

## A campaign

    {
      "starts_at": "20:59",
      "cap": 2,
      "lists": {"regulars": ["민준", "서연"], "coupon_club": ["서연", "지우"]},
      "quiet_hours": {"서연": "20:00-07:00"},
      "opt_outs": {"지우": 0}
    }

The last two fields are optional. `opt_outs` says how many seconds after the start each person's inbox
records their opt-out, so 0 is before anything is sent. Each follower ends up as `delivered`,
`opted out` or `over the cap`.

## How it works

- The **coordinator** (src/coordinator.stet) lends each worker a portion of the audience, with one
  *ticket* for each follower in it. A ticket is one unit of the cap.
- A **worker** (src/worker.stet) sets sleepers aside and offers its other tickets to the inboxes. If
  its time runs out, it hands back the leftovers. A crash wipes all but its latest portion's number.
- An **inbox node** (src/inbox.stet) accepts or refuses each ticket. Its answer is final.
- A ticket is *uncertain* if its offer got no answer, or its worker crashed or went silent. It holds
  its share until the coordinator has checked with the inbox. That check also cancels the ticket, so
  an offer that turns up late can't spend a share that has moved on.

src/cluster.stet joins the nodes, and src/simulation.stet drives them.

## What's proved

These hold for any number of nodes, and for any order of lost, repeated and late messages and worker
crashes. They assume that the coordinator and the inboxes keep their state. The last four are stated in
src/guarantees.stet, and src/safety.stet has the argument.

- The audience has everyone who is on a list, once, and nobody else.
- A mailbox accepts the announcement at most once, never in its quiet hours, and never after it has
  recorded an opt-out.
- The mailboxes never hold more announcements than the cap.
- A send that has arrived, or still could, holds its share or is counted as delivered.
- In a finished campaign, the `delivered` followers are exactly those whose mailbox has it, and each
  `opted out` one has an opt-out on record.
- Nobody is `over the cap` unless the mailboxes hold exactly as many as the cap.

## What's only tested

- That a campaign finishes, that sleepers are tried again when they wake, and that leftovers move on.
- Reading the campaign, and passing its cap, quiet hours, opt-outs and times to the nodes.
- The simulated faults, and the printing of the account and the trace.

The tests audit the inboxes after generated campaigns and storms of faults, and test/large.py audits
the printed account of a million followers.
