# Notes

## Rules that must always hold
1. A follower gets the announcement at most once, however many lists name them and however their name is
   composed in Unicode. Their quiet hours, night consent, reservation and opt-out cover every such spelling.
2. Whatever the network does, it never arrives in their quiet hours, at or after the deadline, or outside
   the sending hours unless they consented.
3. It never arrives once their inbox has recorded that they opted out.
4. The deliveries never exceed the cap. A send that may have arrived, or still could, holds its share.
5. The final account has every follower once, and says truly who got it, even if the deadline passed while
   their send was uncertain. Anyone else is shown as `opted out` just if they had opted out by the
   campaign's printed end, whether or not a send reached them.
6. While the cap has room, a follower is left out only if they have opted out, or no moment from the
   campaign's printed end on is both open for them and before any deadline. So a share or a reserved place
   that isn't used goes to somebody else.
7. While the campaign is waiting for someone who is reserved, nobody else gets their place. But no place is
   ever kept for someone who opted out at 0.
8. Nobody who is reserved is shown as `over the cap`.
9. A campaign with mixed spellings gives exactly the output that it would with each person's first
   spelling throughout, unless it's refused for naming someone twice in one field.
10. No campaign runs with a name on a list that begins or ends with Unicode white space, U+200B, U+2060 or
    U+FEFF.

## Other rules

### Time
- All times are the platform's local time. Quiet hours come every day, include their start and leave
  out their end. Hours that start and end at the same time are refused, as they could mean all or none.
- A campaign ends as soon as no share is out, and either its cap is full or nobody who is waiting has an
  open moment left before any deadline. That may be at its start, or after waiting for days.
- An opt-out stops an offer that arrives at the same moment. One that's set for more than about 18,000
  years on, where the clock ends, is recorded then.

### Who gets a share
- When the cap is tight, shares go to waiting followers in the order that the lists first name them, but
  to those who are reserved before anybody else.
- A sleeper who isn't reserved keeps no place under the cap, so a tight cap can fill before they wake.
- Someone reserved who opted out at 0 is run as if they weren't reserved. They aren't first in line, and
  while the cap has room the campaign may wait for them to wake, as for any sleeper.

### Workers and inboxes
- A worker stops at the deadline. What it hasn't sent counts in `leftovers handed off`, and its unanswered
  offers are checked. A portion granted before the deadline may be told to its worker again after it.
- An inbox only judges an offer's timing if the follower has neither got it nor opted out, and the ticket
  isn't canceled. A refusal cancels the ticket, so a repeat of that offer is `canceled unused`.
- The coordinator and the inbox nodes can be cut off for a time, but never lose what they know.
- Workers only slow down or crash in a portion that they've taken, and crash before they report on it.
- No fault's chance can be above 90%, so that a run can finish.
- There can be up to 100,000 workers, and as many inbox nodes.

### Refusals
- A campaign is refused if it has an unknown or repeated field, an empty name or one with control
  characters, or quiet hours or an opt-out for someone who is on no list.
- A field that's `null` is malformed, and so is a day in `ends_at` with a sign or a leading zero.
- Naming one person in two spellings in `quiet_hours`, or in `opt_outs`, is refused even if the values
  agree. The message names the field, and the person as the lists first spell them. Other refusals quote a
  name as the field at fault spells it.
- A refusal shows a name's own characters, however the JSON escaped them. Only quotes and backslashes (`\"`
  and `\\`) and control characters are escaped. A name of over 100 bytes may be cut short with `...`.
