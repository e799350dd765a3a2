// A worker takes one portion at a time, offers the announcement to those who are awake, and reports
// when it has finished or run out of time.
import ./protocol { Follower, Grant, Message, PortionId, Progress, Recipient, Report, Ticket }
import ./protocol { Verdict, WorkerId, retry_time }

data Errand { recipient: Recipient, due: Moment }

// Sending stops at the portion's time limit, or at the campaign's deadline if that's sooner.
type Activity = sending(stops_at: Moment) | reporting(due: Moment) | dismissed

pub type Worker {
  pub readonly id: WorkerId,

  // The latest portion that it took. Only this survives a crash, and it stops a late copy of a
  // grant from reviving tickets that were handed back.
  pub readonly portion: PortionId = 0,
  progress: Map<Follower, Progress> = Map(),
  errands: Deque<Errand> = Deque(),
  activity: Activity,
  offered: ProofOnly<SpecSet<Ticket>> = proof_only(SpecSet<Ticket>()),
}
  claim every ticket: Ticket {
    if @offered.has(ticket) { ticket.portion <= @portion }
  }
  claim every ticket: Ticket {
    if @progress_of(ticket) is some(:unsent | :set_aside) { not @offered.has(ticket) }
  }
  claim every method { @follows(old self) }

pub spec fn Worker.progress_of(self, ticket: Ticket) -> Progress? {
  if ticket.worker == @id and ticket.portion == @portion {
    @progress.get(ticket.follower)
  } else {
    none
  }
}

pub spec fn Worker.has_offered(self, ticket: Ticket) -> Bool { @offered.has(ticket) }

// It never offered this ticket, and is past the point where it could.
pub spec fn Worker.has_withdrawn(self, ticket: Ticket) -> Bool {
  not @offered.has(ticket)
    and (ticket.portion < @portion or (ticket.portion == @portion and @activity is not :sending(_)))
}

// Whatever happens to a worker, even a crash, a ticket that it has withdrawn stays withdrawn.
pub spec fn Worker.follows(self, before: Worker) -> Bool {
  @id == before.id and every ticket: Ticket {
    (if before.has_offered(ticket) { @has_offered(ticket) })
      and (if before.has_withdrawn(ticket) { @has_withdrawn(ticket) })
  }
}

pub fn Worker.new(id: WorkerId, now: Moment) -> Worker { Worker { id, activity: :reporting(now) } }

fn Worker.is_sending(self) -> Bool { @activity is :sending(_) }

// It has errands left, and time for them. Once it doesn't, its next step ends the portion.
pub fn Worker.can_continue(self, now: Moment) -> Bool {
  @activity is :sending(stops_at) and now < stops_at and not @errands.is_empty()
}

pub spec fn Worker.is_dismissed(self) -> Bool { @activity is :dismissed }

fn Worker.ticket(self, follower: Follower) -> Ticket {
  Ticket { worker: @id, portion: @portion, follower }
}

// When `step` next has something to do. That may be in the past.
pub fn Worker.due(self) -> Moment? {
  claim (result is none) == @is_dismissed()

  match @activity {
    :sending(stops_at) => min(stops_at, @errands.first()?.due else Moment.epoch())
    :reporting(due) => due
    :dismissed => none
  }
}

// Does the next thing that's due, and returns the message to send, if there is one.
pub fn Worker.step(edit self, now: Moment) -> Message? {
  claim result is none | some(:offer(_) | :report(_))
  claim if result is some(:offer(ticket)) { ticket.worker == @id and @has_offered(ticket) }

  // What it hands back as unsent was never offered, and never will be.
  claim if result is some(:report(report)) {
    report.worker == @id and every ticket: Ticket {
      report.progress_of(ticket) == @progress_of(ticket)
        and (if report.progress_of(ticket) is some(:unsent | :set_aside) { @has_withdrawn(ticket) })
    }
  }

  match @activity {
    :sending(_) => if @can_continue(now) { return @run_errand(now) }
    :reporting(due) => if now < due { return none }
    :dismissed => return none
  }

  @activity = :reporting(now + retry_time)
  :report(Report { worker: @id, portion: @portion, progress: @progress })
}

fn Worker.run_errand(edit self, now: Moment) -> Message? {
  require @is_sending()

  if now < (try @errands.first()).due { return none }
  recipient = (try @errands.pop_front()).recipient
  follower = recipient.follower
  match @progress[follower] {
    :unsent if not recipient.hours.is_open(now) => {
      @progress[follower] = :set_aside
      none
    }
    :unsent | :uncertain => {
      @progress[follower] = :uncertain
      @errands.push_back(Errand { recipient, due: now + retry_time })
      ticket = @ticket(follower)
      @offered = proof_only(@offered.with_key(ticket))
      :offer(ticket)
    }
    :set_aside | :answered(_) => none
  }
}

pub fn Worker.on_grant(edit self, grant: Grant, now: Moment) {
  // It only works on tickets that it was granted.
  claim every ticket: Ticket {
    if @progress_of(ticket) is some(progress) and (old self).progress_of(ticket) != progress {
      progress is :unsent
        and ticket.portion == grant.portion
        and grant.recipients.any(recipient => recipient.follower == ticket.follower)
    }
  }

  if grant.portion <= @portion or @is_sending() { return }
  @portion = grant.portion
  time_up = now + grant.time_allowed
  @activity = :sending(if grant.ends_at is some(end) { min(end, time_up) } else { time_up })
  @progress.clear()
  @errands.clear()
  for recipient in grant.recipients {
    @progress[recipient.follower] = :unsent
    @errands.push_back(Errand { recipient, due: now })
  }
}

pub fn Worker.on_receipt(edit self, ticket: Ticket, verdict: Verdict) {
  if ticket != @ticket(ticket.follower) { return }
  if @progress.get(ticket.follower) != Progress.uncertain { return }
  @progress[ticket.follower] = :answered(verdict)
  drop_answered(edit @errands, @progress)
}

// Saves the worker from waiting to repeat an offer that has been answered.
fn drop_answered(edit errands: Deque<Errand>, progress: Map<Follower, Progress>) {
  while errands.first() is some(errand) and progress[errand.recipient.follower] is :answered(_) {
    _ = errands.pop_front()
  }
}

pub fn Worker.on_rest(edit self, until: Moment) {
  :reporting(due) = @activity else return
  @activity = :reporting(max(due, until))

  // The report has been read. If this replies to an older one, the coordinator asks the inboxes.
  @progress.clear()
}

pub fn Worker.on_dismiss(edit self) {
  if not @is_sending() { @activity = :dismissed }
}

// Loses all that's in memory.
pub fn Worker.crash(edit self, back_at: Moment) {
  @progress.clear()
  @errands.clear()
  @activity = :reporting(back_at)
}
