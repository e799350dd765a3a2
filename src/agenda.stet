// What a simulation has yet to do, in the order that it will happen.
import ./cluster { MessageId }
import ./protocol { Follower, WorkerId }

pub type Event =
  | arrival(MessageId, is_last_copy: Bool)
  | worker_alarm(WorkerId)
  | coordinator_alarm
  | slowdown(WorkerId)
  | crash(WorkerId)
  | opt_out(Follower)

pub data Appointment { at: Moment, order: Size, event: Event }

// An opt-out wins a tie, so that it stops an offer which arrives at the same moment.
fn Appointment.rank(self) -> Int {
  if @event is :opt_out(_) { 0 } else { 1 }
}

fn comes_before(a: Appointment, b: Appointment) -> Bool {
  if a.at != b.at { return a.at < b.at }
  (a.rank(), a.order) < (b.rank(), b.order)
}

pub type Agenda { appointments: Heap<Appointment> = Heap(), appointments_made: Size = 0 }
  claim is_heap(@appointments.items(), comes_before)

pub spec fn Agenda.has(self, at: Moment, event: Event) -> Bool {
  opaque

  any appointment in @appointments.items() { appointment.at == at and appointment.event == event }
}

pub fn Agenda.new() -> Agenda {
  claim every at: Moment, event: Event { not result.has(at, event) }

  Agenda {}
}

pub fn Agenda.add(edit self, at: Moment, event: Event) {
  claim @has(at, event)
  claim every time: Moment, other: Event {
    if time != at or other != event { @has(time, other) == (old self).has(time, other) }
  }

  @appointments.push(Appointment { at, order: @appointments_made, event }, comes_before)
  @appointments_made += 1
}

pub fn Agenda.take_next(edit self) -> Appointment? {
  // It only removes what it returns.
  claim if result is some(next) { (old self).has(next.at, next.event) }
  claim every at: Moment, event: Event {
    if result?.at != at or result?.event != event { @has(at, event) == (old self).has(at, event) }
  }

  // That's the earliest, and is an opt-out if one is due by then.
  claim every at: Moment, event: Event {
    if (old self).has(at, event) {
      result is some(next)
        and next.at <= at
        and (if next.at == at and event is :opt_out(_) { next.event is :opt_out(_) })
    }
  }

  @appointments.pop(comes_before)
}
