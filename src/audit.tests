// Runs a simulation to its end, and judges it by what the inboxes hold. It has its own plain model
// of the hours, which shares nothing with clock.stet.
import ./account { outcome_of }
import ./campaign { Campaign, Person }
import ./clock { DailyHours }
import ./cluster { Layout }
import ./helpers { at, hours }
import ./network { Faults }
import ./protocol { Follower }
import ./simulation { Happening, Simulation }

pub const start = at("20:59") + 59s

// These quiet hours begin or end while the campaign is busy. The minutes are counted from midnight.
pub table Habit | quiet: Str?   | from: Int | to: Int {
  sleepless     | none          | 0         | 0
  early_night   | "21:00-08:00" | 1260      | 480
  evening_nap   | "20:00-21:00" | 1200      | 1260
  short_nap     | "21:00-21:01" | 1260      | 1261
  seldom_awake  | "09:01-09:00" | 541       | 540
}

pub data Subject { habit: Habit, opts_out_after: u8?, has_consented: Bool = false }

// Sending hours, counted in the same way. Some leave a habit one open minute, or none.
pub table Shift | sending: Str? | from: Int | minutes: Int {
  all_day       | none          | 0         | 1440
  daytime       | "08:00-21:00" | 480       | 780
  overnight     | "21:00-08:01" | 1260      | 661
  brief         | "21:00-21:01" | 1260      | 1
}

pub table Cutoff    | minutes_after_nine: Int? {
  endless           | none
  at_once           | 0
  soon              | 1
  morning           | 660
  just_past_morning | 661
  next_week         | 10_080
}

pub data Terms { shift: Shift = :all_day, cutoff: Cutoff = :endless }

fn Terms.ends_at(self) -> Moment? { at("21:00") + 1m * (try @cutoff.minutes_after_nine) }

fn Subject.opts_out_at(self) -> Moment? { start + 100ms * Int(try @opts_out_after) }

fn Terms.allows(self, subject: Subject, now: Moment) -> Bool {
  minute = now.seconds() / 60
  if @cutoff.minutes_after_nine is some(minutes) and minute >= 1260 + minutes { return false }
  habit = subject.habit
  (minute - habit.from).floor_mod(1440) >= (habit.to - habit.from).floor_mod(1440)
    and (subject.has_consented or (minute - @shift.from).floor_mod(1440) < @shift.minutes)
}

fn Terms.leaves_a_chance(self, subject: Subject, now: Moment) -> Bool {
  for minutes in 0..1440 {
    if @allows(subject, now + 1m * minutes) { return true }
  }

  false
}

fn Terms.could_still_reach(self, subject: Subject, now: Moment) -> Bool {
  if subject.opts_out_at() is some(time) and time <= now { return false }
  @leaves_a_chance(subject, now)
}

// A campaign in the model's terms.
pub data Plan {
  subjects: List<Subject>,
  cap: Size,
  terms: Terms = Terms {},
  reserved: Set<Follower> = Set(),
}

pub fn Plan.campaign(self) -> Campaign {
  var audience = Map<Text, Person>()
  for number, subject in @subjects {
    quiet: DailyHours? = subject.habit.quiet.map(text => hours(text))
    audience["{number}"] = Person {
      quiet,
      has_consented: subject.has_consented,
      opts_out_at: subject.opts_out_at(),
    }
  }

  Campaign {
    starts_at: start,
    cap: @cap,
    audience,
    listings: @subjects.size,
    sending_hours: @terms.shift.sending.map(text => hours(text)),
    ends_at: @terms.ends_at(),
    reserved: @reserved,
  }
}

// What has been seen of a run so far.
data Audit {
  plan: Plan,
  arrivals: Map<Follower, Moment> = Map(),
  portions: Size = 0,
  held: Size = 0,
  last_held_at: Moment = start,
}

pub fn run_and_audit(plan: Plan, layout: Layout, faults: Faults, seed: u64) -> Simulation {
  campaign = plan.campaign()
  var simulation = Simulation(campaign, layout, faults, seed), audit = Audit { plan }
  while simulation.next() is some(happening) { audit.watch(simulation, happening) }

  end = simulation.finished_at else panic("the campaign never finished")
  expect simulation.cluster.in_flight.is_empty()
  audit.expect_arrivals_were_allowed(end)
  audit.expect_ledger_is_true(simulation, end)
  audit.expect_cap_is_blamed_rightly(campaign, simulation)
  audit.expect_nobody_was_left_out_needlessly(simulation, end)
  audit.expect_ended_promptly(simulation, end)
  simulation
}

fn Audit.watch(edit self, simulation: Simulation, happening: Happening) {
  now = simulation.now
  coordinator = simulation.cluster.coordinator
  if coordinator.last_portion > @portions { @expect_portion_is_before_deadline(now) }
  if @held > 0 { @last_held_at = now }
  @portions = coordinator.last_portion
  @held = coordinator.ledger.held

  :received(:offer(ticket)) = happening else return
  delivery = simulation.cluster.delivery(ticket.follower) else return

  // A repeated offer is never a second delivery.
  first_arrival = @arrivals.get_or_insert(ticket.follower, now)
  expect delivery.at == first_arrival
  @expect_cap_covers_arrivals_and_reserved(now)
}

fn Audit.expect_portion_is_before_deadline(self, now: Moment) {
  if @plan.terms.ends_at() is some(deadline) { expect now < deadline }
}

fn Audit.expect_cap_covers_arrivals_and_reserved(self, now: Moment) {
  owed = @plan.reserved.count(
    each => not @arrivals.has(each) and @plan.terms.could_still_reach(@plan.subjects[each], now)
  )
  expect @arrivals.size + owed <= @plan.cap
}

fn Audit.expect_arrivals_were_allowed(self, end: Moment) {
  for follower, arrival in @arrivals {
    subject = @plan.subjects[follower]
    expect arrival <= end and @plan.terms.allows(subject, arrival)
    if subject.opts_out_at() is some(time) { expect arrival < time }
  }
}

fn Audit.expect_ledger_is_true(self, simulation: Simulation, end: Moment) {
  for follower, subject in @plan.subjects {
    status = simulation.cluster.coordinator.ledger.last_status(follower)
    expect (status is :delivered) == @arrivals.has(follower)
    if status is :opted_out { expect subject.opts_out_at() is some(time) and time <= end }
  }
}

fn Audit.is_cap_full(self) -> Bool { @arrivals.size == @plan.cap }

fn Audit.expect_cap_is_blamed_rightly(self, campaign: Campaign, simulation: Simulation) {
  for follower in 0..@plan.subjects.size {
    outcome = outcome_of(campaign, simulation, follower)
    if outcome is :over_cap | :out_of_time {
      expect (outcome is :over_cap) == (@is_cap_full() and not @plan.reserved.has(follower))
    }
  }
}

// The follower didn't get it, and wasn't found to have opted out.
fn was_left_out(simulation: Simulation, follower: Follower) -> Bool {
  simulation.cluster.coordinator.ledger.last_status(follower) is not :delivered | :opted_out
}

fn Audit.expect_nobody_was_left_out_needlessly(self, simulation: Simulation, end: Moment) {
  for follower, subject in @plan.subjects {
    is_owed_a_place = @plan.reserved.has(follower) and subject.opts_out_after != 0
    if was_left_out(simulation, follower) and (is_owed_a_place or not @is_cap_full()) {
      expect not @plan.terms.leaves_a_chance(subject, end)
    }
  }
}

// It ends as the last share comes back, or else as the last chance passes.
fn Audit.expect_ended_promptly(self, simulation: Simulation, end: Moment) {
  var was_waiting_in_hope = false
  for follower, subject in @plan.subjects {
    if was_left_out(simulation, follower) and @plan.terms.allows(subject, end - 1us) {
      was_waiting_in_hope = true
    }
  }

  expect end == @last_held_at or (was_waiting_in_hope and not @is_cap_full())
}
