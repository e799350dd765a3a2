// The campaign that a run uses, with its overlapping lists merged into one audience.
import ./clock { DailyHours, OpenHours }
import ./protocol { Follower }

pub data Person {
  quiet: DailyHours? = none,
  has_consented: Bool = false,
  opts_out_at: Moment? = none,
}

// A person's key is their name in NFC, which all canonically equivalent spellings share.
pub data Campaign {
  starts_at: Moment,
  cap: Size,
  audience: Map<Text, Person>,  // By key. A person's position here is their number as a `Follower`.
  spellings: Map<Text, Text> = Map(),  // How the lists first spell a key, only where that differs.
  listings: Size,  // The lists' total length.
  sending_hours: DailyHours? = none,
  ends_at: Moment? = none,
  reserved: Set<Follower> = Set(),
}

// Returns the name as the lists first spell it.
pub fn Campaign.name(self, follower: Follower) -> Str {
  key = @audience.key_at(follower)
  @spellings.get(key) else key
}

pub fn Campaign.hours_of(self, person: Person) -> OpenHours {
  OpenHours {
    quiet: person.quiet,
    sending: if person.has_consented { none } else { @sending_hours },
  }
}

pub spec fn Campaign.person(self, follower: Follower) -> Person? {
  @audience.entry_list().get(follower)?.value
}

pub spec fn Campaign.opts_out_by(self, follower: Follower, now: Moment) -> Bool {
  @person(follower)?.opts_out_at is some(time) and time <= now
}

pub spec fn Campaign.starts_before_opt_outs(self) -> Bool {
  every _, person in @audience {
    if person.opts_out_at is some(time) { @starts_at <= time }
  }
}

// Those who are reserved, less any who opted out before the start and so could never use a place.
pub fn Campaign.owed_a_place(self) -> Set<Follower> {
  claim every follower: Follower {
    result.has(follower) == (@reserved.has(follower) and not @opts_out_by(follower, @starts_at))
  }

  var owed = Set<Follower>()
  for follower in @reserved {
    if @audience.value_at(follower).opts_out_at is some(time) and time <= @starts_at { continue }
    owed.add(follower)
  }

  owed
}
