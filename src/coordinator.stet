// The coordinator hands out portions, takes back what wasn't sent, and checks uncertain sends with
// the inboxes. All of its state is durable.
import ./clock { QuietHours, next_waking }
import ./ledger { Ending, Ledger, Status }
import ./protocol { Follower, Grant, Message, PortionId, Progress, Recipient, Report, Ticket }
import ./protocol { Verdict, WorkerId, retry_time, send_time }

const grace_time = 3s                  // How late a report may be before its worker is given up on.
const poll_time = 1s                   // How long a worker rests when others hold all the work.
const step_aside_time = 2 * poll_time  // Long enough for another worker to take its leftovers.

pub type PortionSize = Int where it >= 1

type Chore = expire(WorkerId, PortionId) | check(Ticket)
data Reminder { due: Moment, chore: Chore }
data Sleeper { wakes: Moment, follower: Follower }

// How often each thing has happened. One follower may be counted many times.
pub data Tally { set_aside: Size = 0, handed_off: Size = 0, uncertain: Size = 0 }

pub type Coordinator {
  pub readonly ledger: Ledger,
  pub readonly last_portion: PortionId = 0,
  pub readonly tally: Tally = Tally {},
  quiet: List<QuietHours?>,
  portion_size: PortionSize,
  ready: Heap<Follower>,
  sleepers: Heap<Sleeper> = Heap(),

  // Each held ticket is in a lease, or has a reminder to check it.
  leases: Map<WorkerId, Grant> = Map(),
  reminders: Heap<Reminder> = Heap(),
}
  claim every _, grant in @leases { is_backed(grant, @ledger) and grant.recipients.size > 0 }
  // Each waiting follower is either ready or asleep, once, and nobody else is.
  claim queues_match(@ledger, @ready.items(), @sleepers.items())
  claim is_heap(@ready.items(), is_listed_before) and is_heap(@sleepers.items(), wakes_before)

spec fn queues_match(ledger: Ledger, ready: [Follower], sleepers: [Sleeper]) -> Bool {
  every follower: Follower {
    ready.count_of(follower) + sleepers.count(sleeper => sleeper.follower == follower)
      == if ledger.statuses.get(follower) == Status.waiting { 1 } else { 0 }
  }
}

// Each of its tickets was taken from the cap.
pub spec fn is_backed(grant: Grant, ledger: Ledger) -> Bool {
  every recipient in grant.recipients { ledger.has_issued(grant.ticket(recipient.follower)) }
}

fn is_listed_before(a: Follower, b: Follower) -> Bool { a < b }
fn wakes_before(a: Sleeper, b: Sleeper) -> Bool { a.wakes < b.wakes }
fn is_due_before(a: Reminder, b: Reminder) -> Bool { a.due < b.due }

// `quiet` has an item for each follower.
pub fn Coordinator.new(quiet: [QuietHours?], cap: Size, portion_size: PortionSize) -> Coordinator {
  everyone = List.filled_by(quiet.size, follower => Follower(follower))
  Coordinator {
    ledger: Ledger(quiet.size, cap),
    quiet,
    portion_size,
    ready: Heap.of(everyone, is_listed_before),
  }
}

pub table ending_of(verdict: Verdict) -> Ending {
  :delivered         => :delivered
  :opted_out         => :opted_out
  :asleep or :closed => :unused
}

// An uncertain send hasn't ended, so it goes on holding its share.
pub spec fn reported_ending(report: Report, ticket: Ticket) -> Ending? {
  match try report.progress_of(ticket) {
    :unsent | :set_aside => :unused
    :answered(verdict) => ending_of(verdict)
    :uncertain => none
  }
}

// Returns whether this was news.
fn Coordinator.settle(edit self, ticket: Ticket, ending: Ending, now: Moment) -> Bool {
  if not @ledger.settle(ticket, ending) { return false }
  if ending == :unused {
    follower = ticket.follower
    @sleepers.push(Sleeper { wakes: next_waking(@quiet[follower], now), follower }, wakes_before)
  }

  true
}

fn Coordinator.note_progress(edit self, ticket: Ticket, progress: Progress, now: Moment) {
  match progress {
    :unsent => if @settle(ticket, :unused, now) { @tally.handed_off += 1 }
    :set_aside => if @settle(ticket, :unused, now) { @tally.set_aside += 1 }
    :answered(verdict) => _ = @settle(ticket, ending_of(verdict), now)
    :uncertain => {}
  }
}

// Whatever is still held of this portion may have been sent, so it keeps its share until an inbox
// says.
fn Coordinator.end_lease(edit self, worker: WorkerId, portion: PortionId, now: Moment) {
  if @leases.get(worker)?.portion != portion { return }
  grant = @leases.swap_remove(worker) else return
  for recipient in grant.recipients {
    ticket = grant.ticket(recipient.follower)
    if @ledger.holds(ticket) {
      @tally.uncertain += 1
      @reminders.push(Reminder { due: now, chore: :check(ticket) }, is_due_before)
    }
  }
}

// The cap has room, and somebody is ready or due to wake.
pub spec fn Coordinator.has_work(self, now: Moment) -> Bool {
  @ledger.has_room()
    and (@ready.size > 0 or any sleeper in @sleepers.items() { sleeper.wakes <= now })
}

fn Coordinator.wake_sleepers(edit self, now: Moment) {
  claim every sleeper in @sleepers.items() { sleeper.wakes > now }

  while @sleepers.peek() is some(sleeper) and sleeper.wakes <= now {
    @ready.push(sleeper.follower, is_listed_before)
    @sleepers.pop(wakes_before)
  }
}

fn Coordinator.new_grant(edit self, worker: WorkerId, now: Moment) -> Grant {
  proved require @ledger.has_room(), not @ready.is_empty()

  claim @ledger.only_lent(old @ledger) and is_backed(result, @ledger)
  claim result.recipients.size > 0

  // Nobody who is ready is passed over for someone who was listed later.
  claim every recipient in result.recipients {
    every follower in @ready.items() { recipient.follower <= follower }
  }

  @last_portion += 1
  portion = @last_portion
  var recipients = List<Recipient>()
  while recipients.size < @portion_size and @ledger.has_room() {
    invariant @ledger.only_lent(old @ledger)

    follower = @ready.pop(is_listed_before) else break
    @ledger.reserve(Ticket { worker, portion, follower })
    recipients.push(Recipient { follower, quiet: @quiet[follower] })
  }

  // That's twice what a healthy worker needs, and time to repeat a few offers.
  time_allowed = 2 * send_time * recipients.size + 3 * retry_time
  grant = Grant { worker, portion, recipients, time_allowed }
  @leases[worker] = grant
  expiry = Reminder { due: now + time_allowed + grace_time, chore: :expire(worker, portion) }
  @reminders.push(expiry, is_due_before)
  grant
}

fn Coordinator.next_assignment(edit self, worker: WorkerId, now: Moment) -> Message {
  claim @ledger.only_lent(old @ledger)
  claim result is :rest(_, _) or (result is :grant(grant) and is_backed(grant, @ledger))
  claim if result is :rest(_, _) { not @has_work(now) }

  // A worker that still has a lease hasn't heard of it.
  if @leases.get(worker) is some(grant) { return :grant(grant) }
  @wake_sleepers(now)
  if @ledger.has_room() and not @ready.is_empty() { return :grant(@new_grant(worker, now)) }
  if @ledger.held == 0 and @sleepers.peek() is some(first) { return :rest(worker, first.wakes) }
  :rest(worker, now + poll_time)
}

// Returns the reply.
pub fn Coordinator.on_report(edit self, report: Report, now: Moment) -> Message {
  claim @ledger.follows(old @ledger, ticket => reported_ending(report, ticket))
  claim result is :grant(_) | :rest(_, _) | :dismiss(_)
  claim if result is :grant(grant) { is_backed(grant, @ledger) }

  // If there's work, the worker gets some, unless it has just handed back leftovers.
  claim if result is :rest(_, _) and @has_work(now) {
    any _, progress in report.progress { progress is :unsent }
  }

  claim if result is :grant(grant) { grant.recipients.size > 0 }

  handed_off = @tally.handed_off
  for follower, progress in report.progress {
    invariant @ledger.only_settled(old @ledger, ticket => reported_ending(report, ticket))

    @note_progress(report.ticket(follower), progress, now)
  }

  @end_lease(report.worker, report.portion, now)
  if @ledger.is_finished() { return :dismiss(report.worker) }
  if @tally.handed_off > handed_off { return :rest(report.worker, now + step_aside_time) }
  @next_assignment(report.worker, now)
}

pub fn Coordinator.on_finding(edit self, ticket: Ticket, verdict: Verdict, now: Moment) {
  claim @ledger.follows(old @ledger, each => if each == ticket { ending_of(verdict) } else { none })

  _ = @settle(ticket, ending_of(verdict), now)
}

// When `step` next has something to do. That may be in the past.
pub fn Coordinator.due(self) -> Moment? { @reminders.peek()?.due }

// Does the next thing that's due, and returns a ticket to check with its inbox, if there is one.
pub fn Coordinator.step(edit self, now: Moment) -> Ticket? {
  // Time alone never frees a share.
  claim identical(@ledger, old @ledger)

  if now < try @due() { return none }
  chore = (try @reminders.pop(is_due_before)).chore
  match chore {
    :expire(worker, portion) => @end_lease(worker, portion, now)
    :check(ticket) => if @ledger.holds(ticket) {
      @reminders.push(Reminder { due: now + retry_time, chore }, is_due_before)
      return ticket
    }
  }

  none
}
