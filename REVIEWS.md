# Reviews

## 2027-01-08, at 408fb55

No bug found.

### What was tried
- The 24 given cases, which match exactly.
- 2,755 random campaigns, judged by a separate model. They mixed spellings, reservations, opt-outs,
  consent, one-minute hours, midnight and deadlines, with each fault at up to 90%. The model checked every
  outcome and delivery time, that reserved places were kept at each delivery, and the totals for messages,
  portions, checks and mishaps against the trace.
- Odd input: emoji, invisible characters, a name with 400,000 accents, repeated keys, wrong types, the
  largest numbers, a byte order mark, other encodings, a file cut short or doubled, the program's own
  account as input, and a full disk. Each ran rightly or was refused with the right exit code.
- A million followers in over 20 setups. With the default options, and a tenth or all of them reserved,
  a run takes 1 to 4 s, or 11 s with one minute of sending hours a day.

### For the owner to decide
None of these breaks a written rule, but each could hurt a user. Options are the defaults unless given.

1. **A reserved sleeper who had opted out before the start can waste their place.** This is the open
   question in NOTES.md. Here nobody gets it, and b is `out of time`. Without `reserved`, b gets it at once.

       {"starts_at": "22:00", "ends_at": "day 2 08:00", "cap": 1, "lists": {"x": ["a", "b"]},
        "reserved": ["a"], "opt_outs": {"a": 0}, "quiet_hours": {"a": "21:00-07:00", "b": "23:00-09:00"}}

2. **A very small cap can move so slowly that it changes who gets it, or goes unused.** Take a cap of 1, a
   start at 22:00, and 20,000 people asleep until 07:00, listed before one whose quiet hours are
   23:00-09:00. That one is awake for an hour and ends `over the cap`. People who have opted out cause the
   same delay, which README.md's limits don't say. With 20,000 of them first, and a deadline an hour after
   the start, nobody gets it, and the one willing follower is `out of time`.
3. **A reserved person who runs out of time can be shown as `over the cap`,** which hides why the promise
   to them wasn't kept. With a cap of 1, the list a, b, and a reserved and asleep until the deadline, b gets
   it and a is `over the cap`. It happens to people who were awake, too. With 50,000 of 100,000 people
   reserved, a cap of 50,000, and one minute before the reserved sleep past the deadline, 23,758 of their
   places went to others.
4. **An invisible difference in a name gets past an opt-out.** If one list has `"민준"`, who has opted out,
   and another has `"민준 "` or `"\ufeff민준"`, that entry is delivered to, with no warning. README.md
   does say that any such difference makes two people.
5. **Two extreme settings take minutes, and aren't in README.md's limits.** The million sample takes 4
   minutes with `--delays 90` (192 million messages), and 7 s with `--delays 50`. Given a cap of 10, a start
   at 22:00 and sending hours of 08:00-21:00, it takes 4 minutes with `--workers 10000` (631 million
   messages), 17 s with 1,000 workers and 2 s with 8.

## 2027-01-08, at 913cdb0

A second review, which looked where the first didn't. It found one small bug, in a refusal's message, and
no wrong delivery, outcome or total.

### Bug: a refusal garbles a name that the JSON writes with escapes
Python's `json.dumps` writes every Korean name that way by default. Give this to `run -`:

    {"starts_at": "12:00", "cap": 1, "lists": {"x": ["\ubbfc\uc900"]},
     "quiet_hours": {"\ubbfc\uc900": "22:00-24:00"}}

It's rightly refused, with exit code 1. The message should name `민준`, or `\ubbfc\uc900`, since NOTES.md says
that refusals "quote a name as it's written in the field at fault". The program printed:

    broadcast: invalid campaign: "quiet_hours.\x5cubbfc\x5cuc900": must be two different times, as in 21:00-08:00

That can't be read as a name, a search of the file doesn't find it, and there's no line number to go by.
The same happens for a bad value or a repeated key in `opt_outs`, and to the name of a list with a bad entry.
The name `a "b"` comes out as `a \x5c\x22b\x5c\x22`. These messages also cut a name off after about 100 bytes.
A short name in plain UTF-8 is quoted rightly, and so is an escaped one in "who isn't on any list".

### What was tried
- 4,000 random campaigns, with every inbox answer in the trace checked by a model, including the reason for
  each refusal. In 862 of them, with portions of one, the coordinator was replayed as well: who is next in
  line, the sleepers set aside, the leftovers handed off, and the end to the millisecond.
- The builds from before each of the last two tickets. On 500 campaigns without the newer fields, the output
  and trace are the same, as they are with `"reserved": []`. `sample` and the speed are unchanged too.
  Reordering the fields, the opt-outs or the reserved names changes nothing.
- 771,917 spellings of 342,958 people, drawn from all of Unicode 14, against Python's NFC.
- Links, a named pipe, `/dev/stdin`, input that stalls for 35 s, odd file names, bad options, and keys that
  only repeat once they're unescaped.
- Each fault alone. The rates of loss, outages, slowdowns and crashes fit what was asked for.
- Samples of 10 million (26 s, 2.3 GB) and 30 million (84 s, 6.7 GB). A million followers take 1 to 4 s with
  portions from 1 to the largest, 1 to 100,000 inboxes, a list each, a one-minute window each, or `--trace`.

### For the owner to decide
1. **In a large portion, a reserved person whose offer is lost goes behind everyone else in it.** Take a list
   of 20,000 who are all awake, with the first 500 reserved, a cap of 20,000, a start at 12:00 and a deadline
   of `day 1 12:01`. With `--portion 10000`, ten of the reserved end `out of time`, while 11,201 others get it.
   Each had one offer, lost or delayed in the first 5 s, and no worker slowed down or crashed. With the
   default portion, everyone gets it.
2. **A name that starts with `"` can swallow other lines when `--outcomes` is loaded.** Names are printed as
   they are, as the ticket asks. For the list `"민준`, `서연`, `지우`, Python's tab-separated `csv` reader sees
   one row, so 서연's `opted out` is lost. README.md could tell partners to load it with quoting turned off.
