// What the nodes say to each other. Any message may be lost, repeated, delayed or overtaken.
import ./clock { OpenHours }

pub type Follower = Size  // A position in the campaign's audience.
pub type WorkerId = Size
pub type PortionId = Size  // These count up from 1, so 0 comes before every portion.

// One unit of the cap, lent to one worker for one follower. A follower who is tried again gets a
// new ticket, in a later portion.
pub data Ticket { worker: WorkerId, portion: PortionId, follower: Follower }

// What an inbox says of a ticket. Once it has said any of these, it will never accept that ticket.
pub type Verdict =
  | delivered  // The follower has the announcement.
  | opted_out  // They don't have it, and never will.
  | too_late   // The ticket arrived at or after the campaign's deadline.
  | asleep     // The ticket arrived in quiet hours. A later one may be accepted.
  | off_hours  // It arrived outside the sending hours. A later one may be accepted.
  | canceled   // The ticket was canceled unused. A later one may be accepted.

pub data Recipient { follower: Follower, hours: OpenHours }

// A portion of the audience with its matching share of the cap: a ticket for each recipient.
pub data Grant {
  worker: WorkerId,
  portion: PortionId,
  recipients: List<Recipient>,
  time_allowed: Duration,
  ends_at: Moment? = none,  // The campaign's deadline, which may cut that time short.
}

pub fn Grant.ticket(self, follower: Follower) -> Ticket {
  Ticket { worker: @worker, portion: @portion, follower }
}

// How far a worker has got with one ticket. It has offered neither of the first two kinds.
pub type Progress = unsent | set_aside | uncertain | answered(Verdict)

// A worker's last word on its latest portion, which also asks for another. After a crash, it lists
// nobody.
pub data Report { worker: WorkerId, portion: PortionId, progress: Map<Follower, Progress> }

pub fn Report.ticket(self, follower: Follower) -> Ticket {
  Ticket { worker: @worker, portion: @portion, follower }
}

pub spec fn Report.progress_of(self, ticket: Ticket) -> Progress? {
  if ticket == @ticket(ticket.follower) { @progress.get(ticket.follower) } else { none }
}

pub type Message =
  | report(Report)                 // from a worker to the coordinator, which replies with one of:
  | grant(Grant)                   //   here's a portion
  | rest(WorkerId, until: Moment)  //   there's nothing for you yet
  | dismiss(WorkerId)              //   the campaign is over
  | offer(Ticket)                  // from a worker to an inbox, which replies with:
  | receipt(Ticket, Verdict)
  | check(Ticket)  // from the coordinator to an inbox, which replies with:
  | finding(Ticket, Verdict)

pub const send_time = 10ms    // How long a healthy worker takes over each offer.
pub const retry_time = 500ms  // How long a node waits for a reply before it asks again.
