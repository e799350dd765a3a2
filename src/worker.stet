// A worker takes one portion at a time, offers the announcement to those who are awake, and reports
// when it has finished or run out of time.
import ./clock { is_quiet }
import ./protocol { Follower, Grant, Message, PortionId, Progress, Recipient, Report, Ticket }
import ./protocol { Verdict, WorkerId, retry_time }

data Errand { recipient: Recipient, due: Moment }

type Activity = sending(deadline: Moment) | reporting(due: Moment) | dismissed

pub type Worker {
  pub readonly id: WorkerId,

  // The latest portion that it took. Only this survives a crash, and it stops a late copy of a
  // grant from reviving tickets that were handed back.
  pub readonly portion: PortionId = 0,
  progress: Map<Follower, Progress> = Map(),
  errands: Deque<Errand> = Deque(),
  activity: Activity,
}

pub fn Worker.new(id: WorkerId, now: Moment) -> Worker { Worker { id, activity: :reporting(now) } }

pub fn Worker.is_sending(self) -> Bool { @activity is :sending(_) }

fn Worker.ticket(self, follower: Follower) -> Ticket {
  Ticket { worker: @id, portion: @portion, follower }
}

// When `step` next has something to do. That may be in the past.
pub fn Worker.due(self) -> Moment? {
  match @activity {
    :sending(deadline) => min(deadline, @errands.first()?.due else Moment.epoch())
    :reporting(due) => due
    :dismissed => none
  }
}

// Does the next thing that's due, and returns the message to send, if there is one.
pub fn Worker.step(edit self, now: Moment) -> Message? {
  match @activity {
    :sending(deadline) => if now < deadline and not @errands.is_empty() { return @run_errand(now) }
    :reporting(due) => if now < due { return none }
    :dismissed => return none
  }

  @activity = :reporting(now + retry_time)
  :report(Report { worker: @id, portion: @portion, progress: @progress })
}

fn Worker.run_errand(edit self, now: Moment) -> Message? {
  if now < (try @errands.first()).due { return none }
  recipient = (try @errands.pop_front()).recipient
  follower = recipient.follower
  match @progress[follower] {
    :unsent if is_quiet(recipient.quiet, now) => {
      @progress[follower] = :set_aside
      none
    }
    :unsent | :uncertain => {
      @progress[follower] = :uncertain
      @errands.push_back(Errand { recipient, due: now + retry_time })
      :offer(@ticket(follower))
    }
    :set_aside | :answered(_) => none
  }
}

pub fn Worker.on_grant(edit self, grant: Grant, now: Moment) {
  if grant.portion <= @portion or @is_sending() { return }
  @portion = grant.portion
  @activity = :sending(now + grant.time_allowed)
  @progress.clear()
  @errands.clear()
  for recipient in grant.recipients {
    @progress[recipient.follower] = :unsent
    @errands.push_back(Errand { recipient, due: now })
  }
}

pub fn Worker.on_receipt(edit self, ticket: Ticket, verdict: Verdict) {
  if ticket != @ticket(ticket.follower) { return }
  if @progress.get(ticket.follower) != Progress.uncertain { return }
  @progress[ticket.follower] = :answered(verdict)
  drop_answered(edit @errands, @progress)
}

// Saves the worker from waiting to repeat an offer that has been answered.
fn drop_answered(edit errands: Deque<Errand>, progress: Map<Follower, Progress>) {
  while errands.first() is some(errand) and progress[errand.recipient.follower] is :answered(_) {
    _ = errands.pop_front()
  }
}

pub fn Worker.on_rest(edit self, until: Moment) {
  :reporting(due) = @activity else return
  @activity = :reporting(max(due, until))

  // The report has been read. If this replies to an older one, the coordinator asks the inboxes.
  @progress.clear()
}

pub fn Worker.on_dismiss(edit self) {
  if not @is_sending() { @activity = :dismissed }
}

// Loses all that's in memory.
pub fn Worker.crash(edit self, back_at: Moment) {
  @progress.clear()
  @errands.clear()
  @activity = :reporting(back_at)
}
