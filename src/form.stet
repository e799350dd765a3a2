// A campaign as it's written in JSON, and how that's checked and made into a `Campaign`.
import json { Json }
import unicode
import ./campaign { Campaign, Person }
import ./clock { DailyHours, Deadline, TimeOfDay, is_too_late }
import ./protocol { Follower }

pub type Name = Text
  where is_name(it), "must be a name, with no control characters",
    not is_padded(it), "can't begin or end with white space, U+200B, U+2060 or U+FEFF"

fn is_name(text: Str) -> Bool {
  not text.is_empty() and not text.chars.any(c => c.is_unsafe_to_print())
}

// Nobody can see padding, yet it would make a second person, whom the first's opt-out doesn't
// cover.
fn is_padded(text: Str) -> Bool {
  bare = unicode.trim_where(text, c => c.is_space() or c is '\u{200b}' | '\u{2060}' | '\u{feff}')
  bare.size < text.size
}

pub data Form {
  starts_at: TimeOfDay,
  cap: Size,
  lists: Map<Text, List<Name>>,
  quiet_hours: Map<Text, DailyHours> = Map(),
  opt_outs: Map<Text, Size> = Map(),  // In seconds after the start.
  sending_hours: DailyHours? = none,
  night_consent: List<Text>? = none,
  ends_at: Deadline? = none,
  reserved: List<Text>? = none,
}

pub Form is Json { null_is_none = false }

pub type BadSetting =
  | not_listed(field: Text, name: Text)
  | named_twice(field: Text, name: Text)
  | ends_too_soon
  | too_many_reserved(people: Size, cap: Size)

// One of these names is a spelling of the key.
spec fn is_named(key: Str, names: [Text]) -> Bool {
  any name in names { unicode.nfc(name) == key }
}

spec fn is_listed(key: Str, lists: Map<Text, List<Name>>) -> Bool {
  any _, list in lists { is_named(key, list) }
}

// A campaign's `audience` and `spellings`, before anyone's settings are applied.
data Roster { audience: Map<Text, Person>, spellings: Map<Text, Text> }

fn merge(lists: Map<Text, List<Name>>) -> Roster {
  // The audience has everyone who is on a list, and nobody else.
  claim every _, list in lists {
    every name in list { result.audience.has(unicode.nfc(name)) }
  }

  claim every key, _ in result.audience { is_listed(key, lists) }
  claim every _, person in result.audience { person == Person {} }
  claim every key, name in result.spellings { unicode.nfc(name) == key }

  var audience = Map<Text, Person>(), spellings = Map<Text, Text>()
  for _, list in lists {
    for name in list {
      key = unicode.nfc(name)
      if key != name and not audience.has(key) { spellings[key] = name }
      audience[key] = Person {}
    }
  }

  Roster { audience, spellings }
}

fn count_entries(lists: Map<Text, List<Name>>) -> Size {
  claim result == lists.values().sum(list => list.size)

  var count = 0
  for _, list in lists { count += list.size }
  count
}

spec fn Form.has_listed(self, key: Str) -> Bool { is_listed(key, @lists) }

// No other name in the settings is of the same person.
spec fn is_only_spelling<T>(name: Str, settings: Map<Text, T>) -> Bool {
  every other, _ in settings { other == name or unicode.nfc(other) != unicode.nfc(name) }
}

// Each name is of someone on a list, and no two are of the same person.
spec fn Form.can_apply<T>(self, settings: Map<Text, T>) -> Bool {
  every name, _ in settings {
    @has_listed(unicode.nfc(name)) and is_only_spelling(name, settings)
  }
}

// Gives each person their value in a field that has values by name. Skipping an unknown name could
// hide a typo, and then disturb the person that it meant.
fn record_settings<T>(
  edit roster: Roster,
  field: Str,
  settings: Map<Text, T>,
  has_value: pure fn(Person) -> Bool,
  with_value: pure fn(Person, T) -> Person,
) {
  proved require every _, person in roster.audience { not has_value(person) }
  proved require every person: Person, value: T { has_value(with_value(person, value)) }

  spec before = (old roster).audience
  claim succeeds == every name, _ in settings {
    before.has(unicode.nfc(name)) and is_only_spelling(name, settings)
  }

  claim every key: Text { roster.audience.has(key) == before.has(key) }
  claim if succeeds {
    every name, value in settings {
      before.get(unicode.nfc(name)) is some(earlier)
        and roster.audience.get(unicode.nfc(name)) == with_value(earlier, value)
    }
  }

  claim if succeeds {
    every key, person in roster.audience {
      before.get(key) == person or is_named(key, settings.keys())
    }
  }

  for name, value in settings {
    invariant every key: Text { roster.audience.has(key) == before.has(key) }
    invariant every done, written in settings {
      _rest.has(done)
        or (before.get(unicode.nfc(done)) is some(earlier)
          and roster.audience.get(unicode.nfc(done)) == with_value(earlier, written))
    }

    invariant every done, _ in settings {
      _rest.has(done)
        or (before.has(unicode.nfc(done)) and every other, _ in settings {
          _rest.has(other) or other == done or unicode.nfc(other) != unicode.nfc(done)
        })
    }

    invariant every done, _ in settings { _rest.has(done) or unicode.nfc(done) returns _ }
    invariant every listed, each in roster.audience {
      before.get(listed) == each
        or any done, _ in settings { not _rest.has(done) and unicode.nfc(done) == listed }
    }

    key = unicode.nfc(name)
    edit person = roster.audience.get(key) else fail BadSetting.not_listed(field, name)
    if has_value(person) {
      fail BadSetting.named_twice(field, roster.spellings.get(key) else key)
    }

    person = with_value(person, value)
  }

  prove every name, _ in settings { unicode.nfc(name) returns _ }
  prove every name, _ in settings {
    every other, _ in settings { other == name or unicode.nfc(other) != unicode.nfc(name) }
  }
}

fn record_quiet_hours(edit roster: Roster, quiet_hours: Map<Text, DailyHours>) {
  proved require every _, person in roster.audience { person.quiet is none }

  claim if succeeds {
    every name, hours in quiet_hours { roster.audience.get(unicode.nfc(name))?.quiet == hours }
  }

  record_settings(
    edit roster,
    "quiet_hours",
    quiet_hours,
    person => person.quiet is not none,
    (person, hours) => Person { ..person, quiet: hours },
  )
}

fn record_opt_outs(edit roster: Roster, opt_outs: Map<Text, Size>, starts_at: Moment) {
  proved require every _, person in roster.audience { person.opts_out_at is none }

  claim if succeeds {
    every name, seconds in opt_outs {
      roster.audience.get(unicode.nfc(name))?.opts_out_at == starts_at + 1s * seconds
    }
  }

  claim if succeeds {
    every key: Text {
      roster.audience.get(key)?.quiet == (old roster).audience.get(key)?.quiet
    }
  }

  record_settings(
    edit roster,
    "opt_outs",
    opt_outs,
    person => person.opts_out_at is not none,
    (person, seconds) => Person {
      ..person,
      opts_out_at: starts_at + Duration.from_seconds(seconds),
    },
  )
}

spec fn Form.consents(self) -> [Text] { @night_consent else [] }

// All that changed is that the people with these names have consented.
spec fn adds_consent(after: Map<Text, Person>, before: Map<Text, Person>, names: [Text]) -> Bool {
  every key: Text { after.has(key) == before.has(key) } and every key, person in after {
    before.get(key) is some(earlier)
      and person.quiet == earlier.quiet
      and person.opts_out_at == earlier.opts_out_at
      and person.has_consented == (earlier.has_consented or is_named(key, names))
  }
}

fn record_consent(edit audience: Map<Text, Person>, names: [Text]) {
  claim succeeds == every name in names { (old audience).has(unicode.nfc(name)) }
  claim if succeeds { adds_consent(audience, old audience, names) }

  for at, name in names {
    invariant adds_consent(audience, old audience, names[..at])

    edit person =
      audience.get(unicode.nfc(name)) else fail BadSetting.not_listed("night_consent", name)
    person.has_consented = true
  }
}

spec fn Form.reservations(self) -> [Text] { @reserved else [] }

// Each person counts once, however often and in whatever spellings they're named.
spec fn count_people(names: [Text]) -> Int {
  last = names.last() else return 0
  earlier = names[..names.size - 1]
  count_people(earlier) + if is_named(unicode.nfc(last), earlier) { 0 } else { 1 }
}

// The set has just the followers with these names.
spec fn has_just(followers: Set<Follower>, audience: Map<Text, Person>, names: [Text]) -> Bool {
  every follower: Follower {
    followers.has(follower)
      == (follower < audience.size and is_named(audience.key_at(follower), names))
  }
}

fn find_reserved(audience: Map<Text, Person>, names: [Text], cap: Size) -> Set<Follower> {
  claim succeeds
    == (count_people(names) <= cap and every name in names { audience.has(unicode.nfc(name)) })
  claim if succeeds { has_just(result, audience, names) }

  var followers = Set<Follower>()
  for at, name in names {
    invariant has_just(followers, audience, names[..at])
    invariant followers.size == count_people(names[..at])

    follower =
      audience.position(unicode.nfc(name)) else fail BadSetting.not_listed("reserved", name)
    followers.add(Follower(follower))
  }

  if followers.size > cap { fail BadSetting.too_many_reserved(followers.size, cap) }
  followers
}

pub fn to_campaign(form: Form) -> Campaign {
  // It's refused just when a field names someone who is on no list, or gives one person two values,
  // or more people are reserved than the cap, or the deadline isn't after the start.
  claim succeeds
    == (form.can_apply(form.quiet_hours)
      and form.can_apply(form.opt_outs)
      and every name in form.consents() { form.has_listed(unicode.nfc(name)) }
      and every name in form.reservations() { form.has_listed(unicode.nfc(name)) }
      and count_people(form.reservations()) <= form.cap
      and (if form.ends_at is some(end) { end.day > 1 or end.time.minute > form.starts_at.minute }))

  // The audience has everyone who is on a list, once, and nobody else.
  claim if succeeds {
    every key: Text { result.audience.has(key) == form.has_listed(key) }
  }

  claim if succeeds {
    every key, name in result.spellings { unicode.nfc(name) == key }
  }

  // Each has the quiet hours and the opt-out that were written for them, in any spelling.
  claim if succeeds {
    every name, hours in form.quiet_hours { result.audience.get(unicode.nfc(name))?.quiet == hours }
      and every name, seconds in form.opt_outs {
        result.audience.get(unicode.nfc(name))?.opts_out_at == result.starts_at + 1s * seconds
      }
  }

  // Nobody has any others.
  claim if succeeds {
    every key, person in result.audience {
      (person.quiet is none or is_named(key, form.quiet_hours.keys()))
        and (person.opts_out_at is none or is_named(key, form.opt_outs.keys()))
    }
  }

  claim if succeeds { result.starts_before_opt_outs() }

  // Just those who are named for it have consented, in any spelling.
  claim if succeeds {
    every key, person in result.audience { person.has_consented == is_named(key, form.consents()) }
  }

  claim if succeeds {
    has_just(result.reserved, result.audience, form.reservations())
  }

  claim if succeeds {
    result.cap == form.cap
      and result.sending_hours == form.sending_hours
      and result.ends_at == form.ends_at?.moment()
      and result.starts_at == Moment.epoch() + 1m * form.starts_at.minute
      and result.listings == form.lists.values().sum(list => list.size)
  }

  starts_at = form.starts_at.on_first_day()
  ends_at = form.ends_at?.moment()
  if is_too_late(ends_at, starts_at) { fail BadSetting.ends_too_soon }

  var roster = merge(form.lists)
  record_quiet_hours(edit roster, form.quiet_hours)
  prove form.can_apply(form.quiet_hours)
  prove every key: Text { roster.audience.has(key) == form.has_listed(key) }
  record_opt_outs(edit roster, form.opt_outs, starts_at)
  prove form.can_apply(form.opt_outs)
  prove every key, person in roster.audience {
    not person.has_consented and (person.opts_out_at is none or is_named(key, form.opt_outs.keys()))
  }

  record_consent(edit roster.audience, form.night_consent else [])
  reserved = find_reserved(roster.audience, form.reserved else [], form.cap)

  Roster { audience, spellings } = take roster
  Campaign {
    starts_at,
    cap: form.cap,
    audience,
    spellings,
    listings: count_entries(form.lists),
    sending_hours: form.sending_hours,
    ends_at,
    reserved,
  }
}

pub fn read_campaign(source: [u8]) -> Campaign {
  claim if succeeds {
    identical(result, to_campaign(json.decode_strict<Form>(source)))
  }

  claim if succeeds { result.starts_before_opt_outs() }

  to_campaign(json.decode_strict<Form>(source))
}
