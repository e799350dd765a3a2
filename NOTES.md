# Notes

## Open questions about the spec
None.

## Rules that must always hold
1. I get the announcement at most once, however many lists I'm on.
2. It never arrives in my quiet hours.
3. It never arrives once my inbox has recorded that I opted out.
4. We never deliver more than our cap. A send that may have arrived, or still could, holds its share.
5. The final account has every follower once, and says truly who got it and who had opted out, even if
   the deadline passed while their send was uncertain.
6. While the cap has room, I'm left out only if I've opted out, or no moment from the campaign's printed
   end on is both open for me and before any deadline.
7. However my name is composed on each list, I'm one follower: I get it at most once, and my quiet
   hours, my night consent and my opt-out cover me.
8. A campaign with mixed spellings gives exactly the output that it would with each person's first
   spelling throughout, unless it's refused for naming someone twice in one field.
9. Nobody who had opted out by the campaign's end is shown as `unreachable`, `over the cap` or
   `out of time`.
10. Whatever the network does, I never get it at or after the deadline, nor outside the sending hours
    unless I consented.
11. While the campaign is waiting for me, nobody else gets the place that's reserved for me.
12. No campaign runs with a name on a list that begins or ends with Unicode white space, U+200B, U+2060 or
    U+FEFF.
13. If I opted out before the start, no place is kept waiting for my next open moment.
14. If I'm reserved, I'm never shown as `over the cap`.

## Other rules
- The lists' own names are compared byte for byte. `list entries` counts every entry.
- All times are the platform's local time. Quiet hours come every day, include their start and leave
  out their end. Hours that start and end at the same time are refused, as they could mean all or none.
- When the cap is tight, shares go to waiting followers in the order that the lists first name them, but
  to those who are reserved before anybody else.
- A share that isn't used, as for someone who has opted out, goes to somebody else.
- So does a reserved place, once its owner is found to have opted out or has no open moment left, as rule 6
  requires.
- Someone reserved whose opt-out is at 0 is run as if they weren't reserved, so rule 11 isn't about them. They
  aren't first in line, and while the cap has room the campaign may wait for them to wake, as for any sleeper.
- A sleeper who isn't reserved keeps no place under the cap, so a tight cap can fill before they wake.
- Only workers set sleepers aside, so each sleeper, reserved or not, takes a share for that round trip.
- Settled by the owner: someone who is passed over for having no open moment left isn't counted in
  `sleepers set aside`.
- A campaign ends as soon as no share is out, and either its cap is full or nobody who is waiting has an
  open moment left before any deadline. That may be at its start, or after waiting for days.
- A worker stops at the deadline. What it hasn't sent counts in `leftovers handed off`, and its unanswered
  offers are checked. A portion granted before the deadline may be told to its worker again after it.
- An inbox only judges an offer's timing if the follower has neither got it nor opted out, and the ticket
  isn't canceled. A refusal cancels the ticket, so a repeat of that offer is `canceled unused`.
- A check is repeated every half second until the coordinator knows what became of the send.
- Someone who opts out after getting the announcement stays `delivered`. Anyone else whose opt-out came
  at or before the campaign's printed end is `opted out`, whether or not a send reached them.
- An opt-out stops an offer that arrives at the same moment. One that's set for more than about 18,000
  years on, where the clock ends, is recorded then.
- A campaign is refused if it has an unknown or repeated field, an empty name or one with control
  characters, or quiet hours or an opt-out for someone who is on no list.
- It's also refused if `quiet_hours` names one person in two spellings, or `opt_outs` does, even if the
  values agree. The message names the field, and the person as the lists first spell them. Other
  refusals quote a name as the field at fault spells it.
- A refusal shows a name's own characters, however the JSON escaped them. Only quotes and backslashes (`\"`
  and `\\`) and control characters are escaped. A name of over 100 bytes may be cut short with `...`.
- A field that's `null` is malformed, and so is a day in `ends_at` with a sign or a leading zero.
- The coordinator and the inbox nodes can be cut off for a time, but never lose what they know.
- No fault's chance can be above 90%, so that a run can finish.
- Workers only slow down or crash in a portion that they've taken, and crash before they report on it.
- There can be up to 100,000 workers, and as many inbox nodes.
- The totals under the outcomes count events, so one follower may be in them several times.
- `uncertain sends checked` counts each send (a follower in a portion) that an inbox was asked about,
  once, whether or not the question arrived.
- A message that the network repeats counts twice in `messages sent`, as either copy can be lost.
