# Reviews

## 2027-01-08, at 408fb55

No bug found.

### What was tried
- The 24 given cases, which match exactly.
- 2,755 random campaigns, judged by a separate model. They mixed spellings, reservations, opt-outs,
  consent, one-minute hours, midnight and deadlines, with each fault at up to 90%. The model checked every
  outcome and delivery time, that reserved places were kept at each delivery, and the totals for messages,
  portions, checks and mishaps against the trace.
- Odd input: emoji, invisible characters, a name with 400,000 accents, repeated keys, wrong types, the
  largest numbers, a byte order mark, other encodings, a file cut short or doubled, the program's own
  account as input, and a full disk. Each ran rightly or was refused with the right exit code.
- A million followers in over 20 setups. With the default options, and a tenth or all of them reserved,
  a run takes 1 to 4 s, or 11 s with one minute of sending hours a day.

### For the owner to decide
None of these breaks a written rule, but each could hurt a user. Options are the defaults unless given.

1. **A reserved sleeper who had opted out before the start can waste their place.** This is the open
   question in NOTES.md. Here nobody gets it, and b is `out of time`. Without `reserved`, b gets it at once.

       {"starts_at": "22:00", "ends_at": "day 2 08:00", "cap": 1, "lists": {"x": ["a", "b"]},
        "reserved": ["a"], "opt_outs": {"a": 0}, "quiet_hours": {"a": "21:00-07:00", "b": "23:00-09:00"}}

2. **A very small cap can move so slowly that it changes who gets it, or goes unused.** Take a cap of 1, a
   start at 22:00, and 20,000 people asleep until 07:00, listed before one whose quiet hours are
   23:00-09:00. That one is awake for an hour and ends `over the cap`. People who have opted out cause the
   same delay, which README.md's limits don't say. With 20,000 of them first, and a deadline an hour after
   the start, nobody gets it, and the one willing follower is `out of time`.
3. **A reserved person who runs out of time can be shown as `over the cap`,** which hides why the promise
   to them wasn't kept. With a cap of 1, the list a, b, and a reserved and asleep until the deadline, b gets
   it and a is `over the cap`. It happens to people who were awake, too. With 50,000 of 100,000 people
   reserved, a cap of 50,000, and one minute before the reserved sleep past the deadline, 23,758 of their
   places went to others.
4. **An invisible difference in a name gets past an opt-out.** If one list has `"민준"`, who has opted out,
   and another has `"민준 "` or `"\ufeff민준"`, that entry is delivered to, with no warning. README.md
   does say that any such difference makes two people.
5. **Two extreme settings take minutes, and aren't in README.md's limits.** The million sample takes 4
   minutes with `--delays 90` (192 million messages), and 7 s with `--delays 50`. Given a cap of 10, a start
   at 22:00 and sending hours of 08:00-21:00, it takes 4 minutes with `--workers 10000` (631 million
   messages), 17 s with 1,000 workers and 2 s with 8.
