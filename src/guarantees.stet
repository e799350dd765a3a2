// What a business and its followers can rely on, whatever was lost, repeated, delayed or crashed.
// A guarantee about a `Cluster` holds in every state that the nodes can reach. One about a
// `Simulation` judges a run by its campaign. The lemmas that do the counting come last.
import ./campaign { Campaign, Person }
import ./clock { OpenHours, is_within }
import ./cluster { Cluster }
import ./protocol { Follower, Ticket }
import ./safety { World }
import ./simulation { Simulation }

// This counts what's in the mailboxes, and not what the coordinator believes.
pub spec fn deliveries(world: World) -> Int {
  range_list(0, world.ledger.statuses.size)
    .count(follower => world.has_received(Follower(follower)))
}

pub proof fn the_cap_is_never_exceeded(cluster: Cluster) {
  claim deliveries(cluster.world()) <= cluster.coordinator.ledger.cap

  // The count leaves nobody out.
  claim every follower: Follower {
    if cluster.world().has_received(follower) {
      follower < cluster.coordinator.ledger.statuses.size
    }
  }

  ledger_brackets_deliveries(cluster)
}

// An offer that has been accepted, or still could be, is either held or counted as delivered.
pub proof fn uncertain_sends_hold_their_share(cluster: Cluster, ticket: Ticket) {
  require cluster.world().was_offered(ticket), not cluster.world().is_void(ticket)

  claim cluster.coordinator.ledger.covers(ticket)
}

pub proof fn a_finished_ledger_is_true(cluster: Cluster, follower: Follower) {
  require cluster.coordinator.ledger.is_finished()
  require follower < cluster.coordinator.ledger.statuses.size

  spec ledger = cluster.coordinator.ledger
  spec world = cluster.world()
  claim deliveries(world) == ledger.delivered
  claim (ledger.last_status(follower) is :delivered) == world.has_received(follower)
  claim if ledger.last_status(follower) is :opted_out { world.has_declined(follower) }

  ledger_brackets_deliveries(cluster)
}

// The moment is open for this person, and before any deadline.
pub spec fn is_allowed(campaign: Campaign, person: Person, moment: Moment) -> Bool {
  not is_within(person.quiet, moment)
    and (person.has_consented or OpenHours { sending: campaign.sending_hours }.is_open(moment))
    and (if campaign.ends_at is some(end) { moment < end })
}

// This judges a run by the campaign itself, and not by what the nodes were told.
pub proof fn a_run_honors_its_campaign(simulation: Simulation, follower: Follower) {
  spec campaign = simulation.campaign
  spec world = simulation.cluster.world()
  claim deliveries(world) <= campaign.cap
  claim if world.mailbox(follower)?.delivery is some(delivery) {
    campaign.person(follower) is some(person)
      and is_allowed(campaign, person, delivery.at)
      and (if person.opts_out_at is some(time) { delivery.at < time })
  }

  the_cap_is_never_exceeded(simulation.cluster)
}

// While the cap has room, only those who have opted out or have no chance left go without.
pub proof fn nobody_is_left_out_needlessly(
  simulation: Simulation,
  follower: Follower,
  moment: Moment,
) {
  require simulation.finished_at is some(end) and end <= moment
  require follower < simulation.campaign.audience.size

  spec campaign = simulation.campaign
  spec world = simulation.cluster.world()
  claim world.has_received(follower)
    or deliveries(world) == campaign.cap
    or (simulation.finished_at is some(end) and campaign.opts_out_by(follower, end))
    or (campaign.person(follower) is some(person) and not is_allowed(campaign, person, moment))

  a_finished_ledger_is_true(simulation.cluster, follower)
}

// The follower has the announcement, or is reserved and is still being waited for.
pub spec fn has_place(world: World, follower: Follower) -> Bool {
  world.has_received(follower)
    or (world.ledger.owed_a_place.has(follower)
      and world.ledger.statuses.get(follower) is some(:waiting | :held(_)))
}

// Whoever else has got it, the cap still has room for all the reserved who are being waited for.
pub proof fn nobody_takes_a_reserved_place(cluster: Cluster) {
  spec world = cluster.world()
  claim range_list(0, world.ledger.statuses.size)
      .count(follower => has_place(world, Follower(follower)))
    <= world.ledger.cap

  places_up_to(world, world.ledger.statuses.size)
}

// However tight the cap, someone who is reserved only goes without if they have opted out or have
// no chance left.
pub proof fn a_reservation_is_honored(simulation: Simulation, follower: Follower, moment: Moment) {
  require simulation.campaign.reserved.has(follower)
  require simulation.campaign.person(follower) is some(person)
    and is_allowed(simulation.campaign, person, moment)

  spec campaign = simulation.campaign
  spec world = simulation.cluster.world()
  claim if simulation.now <= moment and not campaign.opts_out_by(follower, simulation.now) {
    has_place(world, follower)
  }

  claim if simulation.finished_at is some(end) and end <= moment {
    world.has_received(follower) or campaign.opts_out_by(follower, end)
  }
}

// A place only waits for someone who is reserved, and who hadn't opted out by the start.
pub proof fn no_place_is_kept_in_vain(simulation: Simulation, follower: Follower) {
  spec campaign = simulation.campaign
  claim if simulation.cluster.coordinator.ledger.kept.has(follower) {
    campaign.reserved.has(follower) and not campaign.opts_out_by(follower, campaign.starts_at)
  }
}

// The mailboxes hold all that the ledger calls delivered, and at most its held tickets besides.
pub proof fn ledger_brackets_deliveries(cluster: Cluster) {
  spec ledger = cluster.coordinator.ledger
  claim ledger.delivered <= deliveries(cluster.world()) <= ledger.delivered + ledger.held

  brackets_up_to(cluster.world(), ledger.statuses.size)
}

proof fn brackets_up_to(world: World, end: Int) {
  require 0 <= end <= world.ledger.statuses.size
  require every follower, status in world.ledger.statuses {
    if world.has_received(follower) {
      status is :delivered | :held(_)
    } else {
      status is not :delivered
    }
  }

  spec delivered = world.ledger.statuses[..end].count(status => status is :delivered)
  spec held = world.ledger.statuses[..end].count(status => status is :held(_))
  claim delivered
    <= range_list(0, end).count(follower => world.has_received(Follower(follower)))
    <= delivered + held

  if end > 0 { brackets_up_to(world, end - 1) }
}

// Each place is counted in the ledger, as a delivery, a held ticket or a kept place.
proof fn places_up_to(world: World, end: Int) {
  require 0 <= end <= world.ledger.statuses.size
  require every follower, status in world.ledger.statuses {
    if world.has_received(follower) { status is :delivered | :held(_) }
  }

  spec delivered = world.ledger.statuses[..end].count(status => status is :delivered)
  spec held = world.ledger.statuses[..end].count(status => status is :held(_))
  spec kept = world.ledger.kept.keys()
  claim range_list(0, end).count(follower => has_place(world, Follower(follower)))
    <= delivered + held + kept.count(follower => follower < end)

  if end > 0 {
    places_up_to(world, end - 1)
    count_one_further(kept, end)
  }
}

proof fn count_one_further(followers: [Follower], end: Int) {
  claim followers.count(each => each < end)
    >= followers.count(each => each < end - 1) + Int(any each in followers { each == end - 1 })

  if followers.size > 0 { count_one_further(followers[..followers.size - 1], end) }
}
