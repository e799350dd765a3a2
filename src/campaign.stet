// Reads a campaign, and merges its overlapping lists into one audience.
import json { Json }
import ./clock { QuietHours, TimeOfDay }
import ./protocol { Follower }

pub type Name = Text where is_name(it), "must be a name, with no control characters"

fn is_name(text: Str) -> Bool {
  not text.is_empty() and not text.chars.any(c => c.is_unsafe_to_print())
}

// A campaign as it's written.
pub data Form {
  starts_at: TimeOfDay,
  cap: Size,
  lists: Map<Text, List<Name>>,
  quiet_hours: Map<Text, QuietHours> = Map(),
  opt_outs: Map<Text, Size> = Map(),  // In seconds after the start.
}

pub Form is Json

pub data Person { quiet: QuietHours? = none, opts_out_at: Moment? = none }

pub data Campaign {
  starts_at: Moment,
  cap: Size,
  audience: Map<Text, Person>,  // A person's position here is their number as a `Follower`.
  listings: Size,               // The lists' total length.
}

pub spec fn Campaign.person(self, follower: Follower) -> Person? {
  @audience.entry_list().get(follower)?.value
}

pub spec fn Campaign.opts_out_by(self, follower: Follower, now: Moment) -> Bool {
  @person(follower)?.opts_out_at is some(time) and time <= now
}

pub spec fn Campaign.starts_before_opt_outs(self) -> Bool {
  every _, person in @audience {
    if person.opts_out_at is some(time) { @starts_at <= time }
  }
}

pub data NotListed { field: Text, name: Text }

pub NotListed is Shown {
  fn text(self) -> Text { "{@field} names {json.quote(@name)}, who isn't on any list" }
}

fn merge(lists: Map<Text, List<Name>>) -> Map<Text, Person> {
  // The audience has everyone who is on a list, and nobody else.
  claim every _, list in lists {
    every name in list { result.has(name) }
  }

  claim every name, _ in result {
    any _, list in lists {
      any listed in list { listed == name }
    }
  }

  claim every _, person in result { person == Person {} }

  var audience = Map<Text, Person>()
  for _, list in lists {
    for name in list { audience[name] = Person {} }
  }

  audience
}

pub spec fn Form.has_listed(self, name: Str) -> Bool {
  any _, list in @lists {
    any listed in list { listed == name }
  }
}

pub spec fn Form.opt_out_time(self, name: Str) -> Moment? {
  @starts_at.on_first_day() + 1s * (try @opt_outs.get(name))
}

pub fn Campaign.of(form: Form) -> Campaign {
  // It's refused just when it has a setting for someone who is on no list.
  claim succeeds
    == (every name, _ in form.quiet_hours { form.has_listed(name) }
      and every name, _ in form.opt_outs { form.has_listed(name) })

  // The audience has everyone who is on a list, and nobody else.
  claim if succeeds {
    every name: Text { result.audience.has(name) == form.has_listed(name) }
  }

  // Each has the quiet hours and the opt-out that were written for them, and no others.
  claim if succeeds {
    every name, person in result.audience {
      person.quiet == form.quiet_hours.get(name) and person.opts_out_at == form.opt_out_time(name)
    }
  }

  claim if succeeds {
    result.cap == form.cap
      and result.starts_at == Moment.epoch() + 1m * form.starts_at.minute
      and result.listings == form.lists.values().sum(list => list.size)
  }

  starts_at = form.starts_at.on_first_day()
  var audience = merge(form.lists), listings = 0
  for _, list in form.lists { listings += list.size }

  // Skipping an unknown name could hide a typo, and then disturb the person that it meant.
  for name, hours in form.quiet_hours {
    invariant every listed: Text {
      if audience.get(listed) is some(each) {
        each.opts_out_at is none
          and each.quiet == if _rest.has(listed) { none } else { form.quiet_hours.get(listed) }
      }
    }

    edit person = audience.get(name) else fail NotListed { field: "quiet_hours", name }
    person.quiet = hours
  }

  for name, seconds in form.opt_outs {
    invariant every listed: Text {
      if audience.get(listed) is some(each) {
        each.quiet == form.quiet_hours.get(listed)
          and each.opts_out_at == if _rest.has(listed) { none } else { form.opt_out_time(listed) }
      }
    }

    edit person = audience.get(name) else fail NotListed { field: "opt_outs", name }
    person.opts_out_at = starts_at + Duration.from_seconds(seconds)
  }

  Campaign { starts_at, cap: form.cap, audience, listings }
}

pub fn Campaign.read(source: [u8]) -> Campaign {
  claim if succeeds {
    identical(result, Campaign.of(json.decode_strict<Form>(source)))
  }

  claim if succeeds { result.starts_before_opt_outs() }

  Campaign.of(json.decode_strict<Form>(source))
}
