import ./helpers { ticket }

test "a held ticket takes room until it's known to be unused" {
  var ledger = Ledger(followers: 2, cap: 1)
  ledger.lend(ticket(1, 0))
  expect not ledger.has_room() and not ledger.is_finished()
  expect ledger.settle(ticket(1, 0), each(:unused, :opted_out))
  expect ledger.has_room() and not ledger.is_finished()
}

test "news of an old ticket doesn't free the new one" {
  var ledger = Ledger(followers: 1, cap: 1)
  ledger.lend(ticket(1, 0))
  expect ledger.settle(ticket(1, 0), :unused)
  ledger.lend(ticket(2, 0))
  expect not ledger.settle(ticket(1, 0), :unused)
  expect ledger.holds(ticket(2, 0)) and not ledger.has_room()
}

test "a full cap finishes the campaign, with an outcome for everyone" {
  var ledger = Ledger(followers: 3, cap: 1)
  ledger.lend(ticket(1, 0))
  expect ledger.settle(ticket(1, 0), :opted_out)
  ledger.lend(ticket(2, 1))
  expect ledger.settle(ticket(2, 1), :delivered)
  expect ledger.is_finished()
  expect ledger.last_status(0) == :opted_out and ledger.last_status(1) == :delivered
  expect ledger.last_status(2) == :waiting and ledger.is_full()
}

expect Ledger(followers: 0, cap: 5).is_finished()
expect Ledger(followers: 5, cap: 0).is_finished()

test "someone who was given up on stays missed, whether or not the cap fills" {
  (cap, is_full) = each((1, true), (2, false))
  var ledger = Ledger(followers: 2, cap: cap)
  ledger.give_up(0)
  ledger.lend(ticket(1, 1))
  expect ledger.settle(ticket(1, 1), :delivered)
  expect ledger.is_finished() and ledger.last_status(0) == :missed and ledger.is_full() == is_full
}

test "a reserved place is kept from the start, and again when its ticket comes back unused" {
  var ledger = Ledger(followers: 3, cap: 2, owed_a_place: Set.of([2]))
  ledger.lend(ticket(1, 0))
  expect not ledger.has_room_for(1) and ledger.has_room_for(2)
  ledger.lend(ticket(2, 2))
  expect not ledger.has_room_for(1)
  expect ledger.settle(ticket(2, 2), :unused)
  expect not ledger.has_room_for(1) and ledger.has_room_for(2)
}

test "someone who is reserved takes their own place, and no other" {
  var ledger = Ledger(followers: 2, cap: 2, owed_a_place: Set.of([1]))
  ledger.lend(ticket(1, 1))
  expect ledger.has_room_for(0)
  expect ledger.settle(ticket(1, 1), each(:delivered, :unused))
  expect ledger.has_room_for(0)
}

test "a reserved place is freed if its owner has opted out, or is given up on" {
  var ledger = Ledger(followers: 2, cap: 1, owed_a_place: Set.of([1]))
  ledger.lend(ticket(1, 1))
  ending = each(Ending.opted_out, Ending.unused)
  expect ledger.settle(ticket(1, 1), ending)
  if ending == :unused { ledger.give_up(1) }
  expect ledger.has_room_for(0) and not ledger.is_finished()
}
