import ./helpers { at }

test "events come in time order, with opt-outs first in a tie and the rest as they were added" {
  var agenda = Agenda(), events = List<Event>()
  agenda.add(at("12:01"), :opt_out(0))
  agenda.add(at("12:00"), :worker_alarm(1))
  agenda.add(at("12:00"), :worker_alarm(0))
  agenda.add(at("12:00"), :opt_out(1))
  while agenda.take_next() is some(next) { events.push(next.event) }
  expect events == [:opt_out(1), :worker_alarm(1), :worker_alarm(0), :opt_out(0)]
}
