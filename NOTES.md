# Notes

## Open questions about the spec
- **Does a sleeping follower keep a place under the cap?** The spec doesn't say. Here they don't: the
  share goes to somebody who is awake, so a tight cap can fill before they wake.
- **Does a campaign expire?** The spec gives no end. Here it waits for sleepers, for days if need be.

## Rules that must always hold
1. I get the announcement at most once, however many lists I'm on.
2. It never arrives in my quiet hours.
3. It never arrives once my inbox has recorded that I opted out.
4. We never deliver more than our cap. A send that may have arrived, or still could, holds its share.
5. The final account has every follower once, and says truly who got it and who had opted out.
6. Nobody who would accept it is left out while the cap has room.
