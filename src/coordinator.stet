// The coordinator hands out portions, takes back what wasn't sent, and checks uncertain sends with
// the inboxes. All of its state is durable.
import ./clock { OpenHours, is_too_late }
import ./ledger { Ending, Ledger }
import ./line { Line, rightly_missed, the_first_is_ahead_of_all }
import ./protocol { Follower, Grant, Message, PortionId, Progress, Recipient, Report, Ticket }
import ./protocol { Verdict, WorkerId, retry_time, send_time }
import ./watchlist { Watchlist }

const grace_time = 3s                  // How late a report may be before its worker is given up on.
const poll_time = 1s                   // How long a worker rests when others hold all the work.
const step_aside_time = 2 * poll_time  // Long enough for another worker to take its leftovers.

pub type PortionSize = Int where it >= 1

// How often each thing has happened. One follower may be counted many times.
pub data Tally { set_aside: Size = 0, handed_off: Size = 0, uncertain: Size = 0 }

pub type Coordinator {
  pub readonly ledger: Ledger,
  pub readonly last_portion: PortionId = 0,
  pub readonly tally: Tally = Tally {},
  pub readonly hours: List<OpenHours>,
  pub readonly ends_at: Moment?,
  portion_size: PortionSize,
  line: Line,
  watchlist: Watchlist = Watchlist(),
}
  claim every _, grant in @watchlist.leases {
    is_backed(grant, @ledger) and grant.recipients.size > 0
  }
  // Workers are told each recipient's own hours.
  claim @hours.size == @ledger.statuses.size
  claim every _, grant in @watchlist.leases { passes_on(grant, @hours) }
  claim @line.matches(@ledger)
  claim @line.is_ranked_by(@ledger)
  // Each held ticket is in a lease, or has a reminder to check it.
  claim every ticket: Ticket {
    if @ledger.holds(ticket) {
      @watchlist.is_leased(ticket)
        or @watchlist.has_chore(:check(ticket))
        or @watchlist.has_chore(:recheck(ticket))
    }
  }
  // Each lease runs out, even if its worker is never heard from again.
  claim every worker, grant in @watchlist.leases {
    @watchlist.has_chore(:expire(worker, grant.portion))
  }
  claim every method { identical(@ledger.owed_a_place, old @ledger.owed_a_place) }
  // A finished campaign's account never changes.
  claim every method {
    if (old @ledger).is_finished() { identical(@ledger, old @ledger) }
  }

// Each of its tickets was taken from the cap.
pub spec fn is_backed(grant: Grant, ledger: Ledger) -> Bool {
  every recipient in grant.recipients { ledger.has_issued(grant.ticket(recipient.follower)) }
}

pub spec fn passes_on(grant: Grant, hours: [OpenHours]) -> Bool {
  every recipient in grant.recipients {
    recipient.follower < hours.size and recipient.hours == hours[recipient.follower]
  }
}

pub spec fn Coordinator.gave_up_rightly(self, now: Moment) -> Bool {
  rightly_missed(@ledger, @hours, @ends_at, now)
}

pub proof fn a_lost_chance_stays_lost(coordinator: Coordinator, now: Moment, later: Moment) {
  require coordinator.gave_up_rightly(now), now <= later

  claim coordinator.gave_up_rightly(later)
}

// `hours` has an item for each follower.
pub fn Coordinator.new(
  hours: [OpenHours],
  cap: Size,
  portion_size: PortionSize,
  now: Moment,
  ends_at: Moment? = none,
  owed_a_place: Set<Follower> = Set(),
) -> Coordinator {
  claim result.ledger.cap == cap and result.ledger.statuses.size == hours.size
  claim result.hours == hours and result.ends_at == ends_at
  claim identical(result.ledger.owed_a_place, owed_a_place)
  claim every status in result.ledger.statuses { status is :waiting | :missed }
  claim result.gave_up_rightly(now)
  claim every ticket: Ticket { not result.ledger.has_issued(ticket) }

  ledger = Ledger(hours.size, cap, owed_a_place)
  line = Line(ledger)
  var coordinator = Coordinator { ledger, hours, ends_at, portion_size, line }
  coordinator.watch_clock(now)
  coordinator
}

pub table ending_of(verdict: Verdict) -> Ending {
  :delivered                                      => :delivered
  :opted_out                                      => :opted_out
  :too_late or :asleep or :off_hours or :canceled => :unused
}

// An uncertain send hasn't ended, so it goes on holding its share.
pub spec fn reported_ending(report: Report, ticket: Ticket) -> Ending? {
  match try report.progress_of(ticket) {
    :unsent | :set_aside => :unused
    :answered(verdict) => ending_of(verdict)
    :uncertain => none
  }
}

// Returns whether this was news.
fn Coordinator.settle(edit self, ticket: Ticket, ending: Ending, now: Moment) -> Bool {
  if not @ledger.settle(ticket, ending) { return false }
  if ending == :unused {
    // Someone with no chance left goes straight back in line, where `skip_missed` finds them.
    wakes = @hours[ticket.follower].next_chance(@ends_at, now) else now
    @line.set_aside(ticket.follower, wakes)
  }

  true
}

// Returns whether this took back a leftover. A repeat of a report takes back nothing.
fn Coordinator.note_progress(edit self, ticket: Ticket, progress: Progress, now: Moment) -> Bool {
  match progress {
    :unsent => if @settle(ticket, :unused, now) {
      @tally.handed_off += 1
      return true
    }
    :set_aside => if @settle(ticket, :unused, now) { @tally.set_aside += 1 }
    :answered(verdict) => _ = @settle(ticket, ending_of(verdict), now)
    :uncertain => {}
  }

  false
}

// The cap has room for somebody who is ready or due to wake.
pub spec fn Coordinator.has_work(self, now: Moment) -> Bool {
  (any turn in @line.ready.items() { @ledger.has_room_for(turn.follower()) })
    or any sleeper in @line.sleepers.items() {
      sleeper.wakes <= now and @ledger.has_room_for(sleeper.follower)
    }
}

spec fn Coordinator.first_has_chance(self, now: Moment) -> Bool {
  if not @ledger.is_finished() and @line.first() is some(first) {
    @hours.get(first)?.next_chance(@ends_at, now) is not none
  }
}

// Gives up on those at the front of the line who have no chance left. Those behind someone who has
// one can be left until their turn, since they aren't what the campaign is waiting for.
fn Coordinator.skip_missed(edit self, now: Moment) {
  claim @ledger.only_gave_up(old @ledger) and @first_has_chance(now)
  claim if (old self).gave_up_rightly(now) { @gave_up_rightly(now) }

  if @ledger.is_finished() { return }
  while @line.drop_first_if_missed(edit @ledger, @hours, @ends_at, now) {}
}

spec fn Coordinator.line_is_current(self, now: Moment) -> Bool {
  @first_has_chance(now) and every sleeper in @line.sleepers.items() { sleeper.wakes > now }
}

fn Coordinator.update_line(edit self, now: Moment) {
  claim @ledger.only_gave_up(old @ledger) and @line_is_current(now)
  claim if (old self).gave_up_rightly(now) { @gave_up_rightly(now) }

  @line.wake_sleepers(@ledger, now)
  @skip_missed(now)
}

// With a deadline, the last chance can pass while no worker is heard from. That only happens on the
// minute, as hours and deadlines are written in minutes.
fn Coordinator.watch_clock(edit self, now: Moment) {
  @update_line(now)
  if @ends_at is not none and not @ledger.is_finished() {
    @watchlist.remind(now.round_down(1m) + 1m, :watch_clock)
  }
}

fn Coordinator.new_grant(edit self, worker: WorkerId, now: Moment) -> Grant {
  proved require @line.first_has_room(@ledger), not @watchlist.leases.has(worker)
  proved require @first_has_chance(now)

  claim @ledger.only_lent(old @ledger) and is_backed(result, @ledger) and @ledger.held > 0
  claim result.recipients.size > 0 and passes_on(result, @hours)
  claim if (old self).gave_up_rightly(now) { @gave_up_rightly(now) }

  // Nobody who is ready is passed over.
  claim every recipient in result.recipients {
    @line.is_all_behind(recipient.follower, @ledger.owed_a_place)
  }

  @last_portion += 1
  portion = @last_portion
  var recipients = List<Recipient>()
  while recipients.size < @portion_size and @line.first_has_room(@ledger) {
    invariant @ledger.only_lent(old @ledger)
    invariant if (old self).gave_up_rightly(now) { @gave_up_rightly(now) }
    invariant @ledger.held >= recipients.size
    invariant @line.is_ranked_by(@ledger)
    invariant recipients.size > 0 or identical(@line.ready, old @line.ready)
    invariant every recipient in recipients {
      @line.is_all_behind(recipient.follower, @ledger.owed_a_place)
    }

    invariant every recipient in recipients {
      @ledger.has_issued(Ticket { worker, portion, follower: recipient.follower })
        and @hours.get(recipient.follower) == recipient.hours
    }

    invariant every ticket: Ticket {
      if @ledger.holds(ticket) and not (old @ledger).holds(ticket) {
        any recipient in recipients {
          ticket == Ticket { worker, portion, follower: recipient.follower }
        }
      }
    }

    if @line.drop_first_if_missed(edit @ledger, @hours, @ends_at, now) { continue }
    proof the_first_is_ahead_of_all(@line, @ledger)
    follower = @line.take_first() else break
    @ledger.lend(Ticket { worker, portion, follower })
    recipients.push(Recipient { follower, hours: @hours[follower] })
  }

  // That's twice what a healthy worker needs, and time to repeat a few offers.
  time_allowed = 2 * send_time * recipients.size + 3 * retry_time
  grant = Grant { worker, portion, recipients, time_allowed, ends_at: @ends_at }
  prove is_backed(grant, @ledger) and grant.recipients.size > 0 and passes_on(grant, @hours)
  @watchlist.begin_lease(grant, expires_at: now + time_allowed + grace_time)
  grant
}

fn Coordinator.next_assignment(edit self, worker: WorkerId, now: Moment) -> Message {
  proved require @line_is_current(now)

  claim @ledger.only_lent(old @ledger)
  claim @ledger.is_finished() == (old @ledger).is_finished()
  claim result is :rest(_, _) or (result is :grant(grant) and is_backed(grant, @ledger))
  claim if result is :grant(grant) { grant.recipients.size > 0 and passes_on(grant, @hours) }
  claim if result is :rest(_, _) { not @has_work(now) }
  claim if (old self).gave_up_rightly(now) { @gave_up_rightly(now) }
  claim if is_too_late(@ends_at, now) { @last_portion == old @last_portion }

  // A worker only rests for long if no share is out, and then only until the first sleeper wakes.
  claim if result is :rest(_, until) and until > now + poll_time {
    @ledger.held == 0 and every sleeper in @line.sleepers.items() { until <= sleeper.wakes }
  }

  // A worker that still has a lease hasn't heard of it.
  if @watchlist.leases.get(worker) is some(grant) { return :grant(grant) }
  if @line.first_has_room(@ledger) { return :grant(@new_grant(worker, now)) }
  if @ledger.held == 0 and @line.first_waking() is some(wakes) { return :rest(worker, wakes) }
  :rest(worker, now + poll_time)
}

// Returns the reply.
pub fn Coordinator.on_report(edit self, report: Report, now: Moment) -> Message {
  claim @ledger.follows(old @ledger, ticket => reported_ending(report, ticket))
  claim result is :grant(_) | :rest(_, _) | :dismiss(_)
  claim (result is :dismiss(_)) == @ledger.is_finished()
  claim if result is :grant(grant) { is_backed(grant, @ledger) }

  // If there's work, the worker gets some, unless it has just handed back leftovers.
  claim if result is :rest(_, _) and @has_work(now) {
    any _, progress in report.progress { progress is :unsent }
  }

  claim if result is :grant(grant) { grant.recipients.size > 0 and passes_on(grant, @hours) }

  claim if (old self).gave_up_rightly(now) { @gave_up_rightly(now) }

  // From the deadline on, no new portion is granted.
  claim if @ends_at is some(end) and end <= now { @last_portion == old @last_portion }

  var has_leftovers = false
  for follower, progress in report.progress {
    invariant @ledger.only_settled(old @ledger, ticket => reported_ending(report, ticket))

    if @note_progress(report.ticket(follower), progress, now) { has_leftovers = true }
  }

  @watchlist.end_lease(@ledger, report.worker, report.portion, now)
  @update_line(now)
  if @ledger.is_finished() { return :dismiss(report.worker) }

  // A worker that ran out of time is slow, and would otherwise get its own leftovers straight back.
  if has_leftovers { return :rest(report.worker, now + step_aside_time) }
  @next_assignment(report.worker, now)
}

pub fn Coordinator.on_finding(edit self, ticket: Ticket, verdict: Verdict, now: Moment) {
  claim @ledger.follows(old @ledger, each => if each == ticket { ending_of(verdict) } else { none })
  claim not @ledger.holds(ticket)
  claim if (old self).gave_up_rightly(now) { @gave_up_rightly(now) }

  _ = @settle(ticket, ending_of(verdict), now)
  @update_line(now)
}

// When `step` next has something to do. That may be in the past.
pub fn Coordinator.due(self) -> Moment? {
  // It never goes idle while a share is out.
  claim if @ledger.held > 0 { result is not none }

  @watchlist.due()
}

// Does the next thing that's due, and returns a ticket to check with its inbox, if there is one.
pub fn Coordinator.step(edit self, now: Moment) -> Ticket? {
  // Time alone never frees a share.
  claim @ledger.only_gave_up(old @ledger)
  claim if (old self).gave_up_rightly(now) { @gave_up_rightly(now) }

  if now < try @due() { return none }
  chore = try @watchlist.take_chore()
  match chore {
    :expire(worker, portion) => @watchlist.end_lease(@ledger, worker, portion, now)
    :check(ticket) | :recheck(ticket) => if @ledger.holds(ticket) {
      if chore is :check(_) { @tally.uncertain += 1 }
      @watchlist.remind(now + retry_time, :recheck(ticket))
      return ticket
    }
    :watch_clock => @watch_clock(now)
  }

  none
}
