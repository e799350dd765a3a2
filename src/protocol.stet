// What the nodes say to each other. Any message may be lost, repeated, delayed or overtaken.

pub type Follower = Size  // A position in the campaign's audience.
pub type WorkerId = Size
pub type PortionId = Size  // These count up from 1, so 0 comes before every portion.

// One unit of the cap, lent to one worker for one follower. A follower who is tried again gets a
// new ticket, in a later portion.
pub data Ticket { worker: WorkerId, portion: PortionId, follower: Follower }

// What an inbox says of a ticket. Once it has said any of these, it will never accept that ticket.
pub type Verdict =
  | delivered  // The follower has the announcement.
  | opted_out  // They don't have it, and never will.
  | asleep     // The ticket arrived in quiet hours. A later one may be accepted.
  | closed     // The ticket was canceled unused. A later one may be accepted.
