// Decides which message each contact is due, from the plan and from what they already hold.
import smtp { Address }
import ./archive { Content, Record, Status }
import ./plan { Entry, Plan, Restoration, Times, times_of }
import ./sites { Site, contact_key, name_key }

// What a plan says of a site that's listed in it, or that was mailed before.
pub type Standing = planned(Site, Restoration) | refused(name: Text) | unlisted(name: Text)

pub fn Standing.name(self) -> Str {
  match self {
    :planned(site, _) => site.name
    :refused(name) | :unlisted(name) => name
  }
}

pub fn Standing.times(self) -> Times? {
  if self is :planned(site, restoration) { times_of(site, restoration) } else { none }
}

// The contacts who should hold the site's times.
pub fn Standing.contacts(self) -> [Address] {
  if self is :planned(site, _) { site.contacts } else { [] }
}

// Whether this is what the plan says of the site.
pub spec fn Standing.is_in(self, planned: Plan) -> Bool {
  match self {
    :planned(site, restoration) => any entry in planned.entries {
      entry.site == site and entry.restoration == restoration
    }
    :refused(name) => any entry in planned.entries {
      entry.site.name == name and entry.restoration is none
    }
    :unlisted(name) => every entry in planned.entries {
      name_key(entry.site.name) != name_key(name)
    }
  }
}

// Whether nobody may hold other times than the site's, and none of its contacts has a withdrawal.
pub fn Standing.agrees_with(self, record: Record) -> Bool {
  record.contacts.all((_, status) => status.other_times(@times()) is none)
    and @contacts().all(contact => record.contacts.get(contact_key(contact)) != :sent(:withdrawal))
}

pub fn standing_of(entry: Entry) -> Standing {
  restoration = entry.restoration else return :refused(entry.site.name)
  :planned(entry.site, restoration)
}

// Returns the listed sites in order, and then the others that have a record, all by `name_key`.
pub fn standings(planned: Plan, records: Map<Text, Record>) -> Map<Text, Standing> {
  proved require every key, record in records { key == name_key(record.site) }
  claim every key, site in result { key == name_key(site.name()) and site.is_in(planned) }
  claim every entry in planned.entries {
    result.get(name_key(entry.site.name)) == standing_of(entry)
  }

  claim every key, _ in records { result.has(key) }
  claim every key, site in result { site is not :unlisted(_) or records.has(key) }

  var by_site = Map.of(planned.entries, entry => (name_key(entry.site.name), standing_of(entry)))
  keys = records.keys().sorted()
  prove every key, _ in records { keys.has(key) }
  prove every key in keys { records.has(key) }
  for index, key in keys {
    invariant every known, site in by_site {
      known == name_key(site.name()) and site.is_in(planned)
    }

    invariant every entry in planned.entries {
      by_site.get(name_key(entry.site.name)) == standing_of(entry)
    }

    invariant every done in keys[..index] { by_site.has(done) }

    if not by_site.has(key) { by_site[key] = :unlisted(records[key].site) }
  }

  by_site
}

pub type Message = first(Times) | revision(Times, replaces: Content) | withdrawal(Times)

pub fn Message.content(self) -> Content {
  match self {
    :first(times) | :revision(times, _) => :times(times)
    :withdrawal(_) => :withdrawal
  }
}

// What those who are due the message hold.
pub fn Message.replaces(self) -> Content? {
  match self {
    :first(_) => none
    :revision(_, held) => held
    :withdrawal(times) => :times(times)
  }
}

// Whether a contact with this status is due this message.
pub spec fn Standing.owes(self, message: Message, contact: Address, status: Status?) -> Bool {
  match message {
    :first(times) => @times() == times and @contacts().has(contact) and status is none
    :revision(times, held) => @times() == times
      and @contacts().has(contact)
      and status == :sent(held)
      and held != :times(times)
    :withdrawal(times) => @times() != times
      and every listed in @contacts() { contact_key(listed) != contact_key(contact) }
      and status == :sent(:times(times))
  }
}

// What goes on record with a message is what it says, and what its contact held.
pub proof fn is_recorded_truly(
  site: Standing,
  message: Message,
  contact: Address,
  status: Status?,
) {
  require site.owes(message, contact, status)
  claim if message.replaces() is some(held) { status == :sent(held) } else { status is none }
  claim match message.content() {
    :times(times) => message is not :withdrawal(_) and site.times() == times
    :withdrawal => message is :withdrawal(_)
  }
}

// `given` is what the plan gives the site. `is_listed` is only true for a planned site's contact.
fn message_due(status: Status?, given: Times?, is_listed: Bool) -> Message? {
  match (status, if is_listed { given } else { none }) {
    (none, some(times)) => :first(times)
    (some(:sent(held)), some(times)) if held != :times(times) => :revision(times, held)
    (some(:sent(:times(held))), none) if given != held => :withdrawal(held)
    else => none
  }
}

pub type Outcome = due | sent | sent_earlier | not_sent(why: Text) | unconfirmed(message_id: Text)

// A row of the report. `message` is the one that the contact was due when the run began.
pub data Delivery {
  site: Text,
  contact: Address,
  is_listed: Bool,
  message: Message?,
  outcome: Outcome,
}

// Whether the contact is due the delivery's message, or else is rightly reported as needing none.
pub spec fn Standing.explains(self, delivery: Delivery, record: Record) -> Bool {
  status = record.contacts.get(contact_key(delivery.contact))
  delivery.site == @name()
    and delivery.is_listed == @contacts().has(delivery.contact)
    and match (delivery.message, delivery.outcome) {
      (some(message), :due) => @owes(message, delivery.contact, status)
      (none, :sent_earlier) => status is some(:sent(:times(times))) and @times() == times
      (none, :unconfirmed(id)) => status is some(known) and known.is_unconfirmed(id)
      else => false
    }
}

fn Standing.delivery(self, contact: Address, is_listed: Bool, record: Record) -> Delivery {
  claim result.contact == contact and result.is_listed == is_listed
  claim if is_listed and @contacts().has(contact) { @explains(result, record) }
  claim if not is_listed
      and every listed in @contacts() { contact_key(listed) != contact_key(contact) } {
    if result.outcome is :sent_earlier {
      if record.contacts.get(contact_key(contact)) is some(known) {
        known.other_times(@times()) is none
      }
    } else {
      @explains(result, record)
    }
  }

  status = record.contacts.get(contact_key(contact))
  message = message_due(status, @times(), is_listed)
  outcome: Outcome = match (message, status) {
    (some(_), _) => :due
    (none, some(:unconfirmed(id, _, _))) => :unconfirmed(id)
    (none, _) => :sent_earlier
  }

  Delivery { site: @name(), contact, is_listed, message, outcome }
}

// Returns how things stand before anything is sent: first for the site's listed contacts, and then
// for anyone else who's due a withdrawal or is unconfirmed.
pub fn Standing.deliveries(self, record: Record) -> List<Delivery> {
  proved require @contacts().all_distinct(contact => contact_key(contact))
  claim result.all_distinct(delivery => contact_key(delivery.contact))
  claim every delivery in result { @explains(delivery, record) }

  // No listed contact is left out, and nor is anyone who may hold other times than the site's.
  claim every contact in @contacts() {
    any delivery in result { delivery.contact == contact }
  }

  claim every key, status in record.contacts {
    status.other_times(@times()) is none
      or any delivery in result { contact_key(delivery.contact) == key }
  }

  var deliveries = @contacts().map(contact => @delivery(contact, true, record))
  listed = Set.of(@contacts().map(contact => contact_key(contact)))
  keys = record.contacts.keys().sorted()
  prove every key, _ in record.contacts { keys.has(key) }
  prove keys.all_distinct(key => key)
  for index, key in keys {
    invariant deliveries.all_distinct(delivery => contact_key(delivery.contact))
    invariant every delivery in deliveries {
      listed.has(contact_key(delivery.contact)) or keys[..index].has(contact_key(delivery.contact))
    }

    invariant every done in keys[..index] {
      if record.contacts.get(done) is some(status) and status.other_times(@times()) is not none {
        any delivery in deliveries { contact_key(delivery.contact) == done }
      }
    }

    if listed.has(key) { continue }
    contact = sites.contact_with_key(key) else panic("a record that's read has only addresses")
    delivery = @delivery(contact, false, record)
    if delivery.outcome is not :sent_earlier { deliveries.push(delivery) }
  }

  deliveries
}
