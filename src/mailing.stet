// Saves a plan, and mails each contact the message that they're due.
import smtp { Address }
import uuid
import ./archive { Archive, Record, Status }
import ./notice
import ./plan { Plan, Times }
import ./relay { Relay }
import ./sites { contact_key, name_key }
import ./standing { Delivery, Message, Outcome, Standing, standings }

pub data ArchiveFailed { why: Text }

// The plan doesn't agree with this record. `given` has the times that it gives the site.
pub data PlanChanged { record: Record, given: Times? }

const no_answer = "no answer came in time"

// Whether this is among the records that the archive gave.
spec fn was_loaded(record: Record) -> Bool {
  last Archive.load_records returned :loaded(records)
    and any loaded in records { identical(loaded, record) }
}

// Returns the records of the sites that may have a notice, by `name_key`.
fn load_records() -> Map<Text, Record> {
  claim if succeeds {
    last Archive.load_records returned :loaded(records) and every record in records {
      record.contacts.is_empty()
        or (result.get(name_key(record.site)) is some(found) and identical(found, record))
    }
  }

  claim if succeeds {
    every key, record in result {
      was_loaded(record) and key == name_key(record.site) and not record.contacts.is_empty()
    }
  }

  records = match Archive.load_records() {
    :loaded(records) => records.filter(record => not record.contacts.is_empty())
    :failed(why) => fail ArchiveFailed { why }
    :timed_out | :canceled | :malformed => fail ArchiveFailed { why: no_answer }
  }

  // Keeping only one of them could mail the other's contacts again.
  by_site = Map.of(records, record => (name_key(record.site), copy record))
  if by_site.size < records.size { fail ArchiveFailed { why: "a site has two records" } }
  by_site
}

fn save_plan(text: Str) {
  match Archive.save_plan(text) {
    :saved => {}
    :failed(why) => fail ArchiveFailed { why }
    :timed_out | :canceled | :malformed => fail ArchiveFailed { why: no_answer }
  }
}

fn save_record(record: Record) {
  match Archive.save_record(record) {
    :saved => {}
    :failed(why) => fail ArchiveFailed { why }
    :timed_out | :canceled | :malformed => fail ArchiveFailed { why: no_answer }
  }
}

// What the relay said to one message's envelope. `refusals` has the reasons, by `contact_key`.
data Answer { accepted: List<Address>, refusals: Map<Text, Text> }

// `outage` is set once the relay is out of service. The other sites aren't tried after that, since
// each could wait minutes, count as another failed sign-in, or be left in doubt.
// `stall` is set if the current site has stalled, and its other messages aren't tried either.
type Mailer {
  sender: Address,
  outage: Text? = none,
  stall: Text? = none,
  stalls_in_a_row: Size = 0,
}
  claim @stalls_in_a_row < 3 or @outage is not none

// One slow address mustn't hold up the later sites in every run, so a stall or two isn't an outage.
fn Mailer.finish_site(edit self) {
  @stalls_in_a_row = if @stall.take() is none { 0 } else { @stalls_in_a_row + 1 }
  if @stalls_in_a_row >= 3 { @outage = "the relay stalled on three sites in a row" }
}

fn refuse_all(to: [Address], why: Str) -> Answer {
  Answer { accepted: [], refusals: Map.of(to, contact => (contact_key(contact), Text(why))) }
}

// Whether the relay has taken every contact and every message that it was given.
spec fn is_relay_willing() -> Bool {
  every Relay.offer(_) returned answer { answer is :ready(rejections) and rejections.is_empty() }
    and every Relay.transmit(_) returned answer { answer is :accepted }
}

// Whether each of the latest `count` envelopes was a stall.
spec fn ends_in_stalls(count: Int) -> Bool {
  calls = Relay.offer.calls
  calls.size >= count and every index in calls.size - count..calls.size {
    calls[index].result is :stalled(_, _) | :cut_short(:stalled(_, _))
  }
}

// Whether these are just the contacts whom the relay has agreed to take the next message for.
spec fn is_envelope(accepted: [Address]) -> Bool {
  last Relay.offer(to) returned :ready(rejections)
    and every contact in accepted { to.has(contact) }
    and every index, contact in to {
      accepted.has(contact) == every rejection in rejections { rejection.index != index }
    }
}

fn Mailer.offer(edit self, to: [Address]) -> Answer {
  proved require to.all_distinct(contact => contact_key(contact))
  claim result.accepted.is_empty() or is_envelope(result.accepted)
  claim every contact in result.accepted { to.has(contact) }
  claim every contact in to {
    result.accepted.has(contact) != result.refusals.has(contact_key(contact))
  }

  claim if old @outage is none and old @stall is none and is_relay_willing() {
    @outage is none and @stall is none and result.refusals.is_empty()
  }

  if (@outage else @stall) is some(why) { return refuse_all(to, why) }

  reply = Relay.offer(to)
  if reply is :stalled(why, _) | :cut_short(:stalled(why, _)) { @stall = why }
  why: Text = match reply {
    :ready(rejections) => {
      var refusals = Map<Text, Text>()
      for at, rejection in rejections {
        invariant every index, contact in to {
          refusals.has(contact_key(contact)) == any done in rejections[..at] { done.index == index }
        }

        refusals[contact_key(to[rejection.index])] = rejection.why
      }

      return Answer {
        accepted: to.filter(contact => not refusals.has(contact_key(contact))),
        refusals,
      }
    }
    :refused(why, rejections)
        | :stalled(why, rejections)
        | :cut_short(:refused(why, rejections) | :stalled(why, rejections)) => {
      var answer = refuse_all(to, why)
      for rejection in rejections {
        answer.refusals[contact_key(to[rejection.index])] = rejection.why
      }

      return answer
    }
    :unavailable(why) => why
    :timed_out | :canceled | :malformed | :cut_short(_) => no_answer
  }

  @outage = why
  refuse_all(to, why)
}

// The contacts go on record before the message leaves, so that a crash at any point can't make a
// later run send it again. `record` is left as it was last saved.
fn Mailer.transmit(
  edit self,
  site: Standing,
  message: Message,
  to: [Address],
  edit record: Record,
) -> Outcome {
  claim before Relay.transmit(_) {
    last Archive.save_record(saved) returned :saved
      and every contact in to { is_in_doubt(saved, contact, message) }
  }

  // They go back to what they held only if the relay refuses the message, and are :sent only if it
  // accepts it.
  claim before Archive.save_record(saved) {
    if Relay.transmit returned :refused(_) {
      saved.contacts == (old record).contacts
    } else if Relay.transmit returned :accepted {
      every contact in to {
        saved.contacts.get(contact_key(contact)) == :sent(message.told())
      }
    } else {
      every contact in to { is_in_doubt(saved, contact, message) }
    }
  }

  // Nobody else's status changes.
  claim before Archive.save_record(saved) {
    saved.site == (old record).site and every key: Text {
      to.any(contact => contact_key(contact) == key)
        or saved.contacts.get(key) == (old record).contacts.get(key)
    }
  }

  claim before Relay.transmit(text) {
    last notice.write(site, message) returned written and written == text
  }

  claim if succeeds {
    last Archive.save_record(saved) returned :saved and identical(saved, record) and match result {
      :sent => Relay.transmit returned :accepted and every contact in to {
        record.contacts.get(contact_key(contact)) == :sent(message.told())
      }
      :not_sent(_) => Relay.transmit returned :refused(_) and identical(record, old record)
      :unconfirmed(id) => every contact in to {
        record.contacts.get(contact_key(contact))
          == :unconfirmed(id, message.told(), message.replaces())
      }
      :due | :sent_earlier => false
    }
  }

  id = "{uuid.v4(Random.bytes(16))}"
  text = notice.write(site, message, to, @sender, Clock.now(), id)
  in_doubt = record.with_status(to, :unconfirmed(id, message.told(), message.replaces()))
  save_record(in_doubt)

  outcome: Outcome = match Relay.transmit(text) {
    :accepted => :sent
    :refused(why) => :not_sent(why)
    :unanswered | :timed_out | :canceled | :malformed | :cut_short(_) => {
      @outage = "the relay didn't answer the message for {site.name()}"
      record = in_doubt
      return :unconfirmed(id)
    }
  }

  if outcome is :sent { record = record.with_status(to, :sent(message.told())) }
  save_record(record)
  outcome
}

// Whether the record says that the contact has either this message or what it replaces.
spec fn is_in_doubt(record: Record, contact: Address, message: Message) -> Bool {
  record.contacts.get(contact_key(contact)) is some(:unconfirmed(_, told, held))
    and told == message.told()
    and held == message.replaces()
}

// Sends one message to everyone who's due it, and fills in what became of their copies.
fn Mailer.deliver(
  edit self,
  site: Standing,
  message: Message,
  edit deliveries: List<Delivery>,
  edit record: Record,
) {
  waiting = deliveries.filter(delivery => delivery.message == message)
  answer = @offer(waiting.map(delivery => delivery.contact))
  transmitted: Outcome? = if answer.accepted.is_empty() {
    none
  } else {
    @transmit(site, message, answer.accepted, edit record)
  }

  for edit delivery in deliveries {
    if delivery.message != message { continue }
    delivery.outcome = match answer.refusals.get(contact_key(delivery.contact)) {
      some(why) => :not_sent(why)
      none => transmitted else panic("a contact who isn't refused is accepted")
    }
  }
}

// Sends each of the messages that a site's contacts are due.
fn Mailer.notify(edit self, site: Standing, earlier: Record, may_revise: Bool) -> List<Delivery> {
  var deliveries = site.deliveries(earlier), record = copy earlier
  if not may_revise { deliveries.retain(delivery => delivery.is_listed) }

  messages = Set.of(deliveries.filter_map(delivery => delivery.message))
  for message in messages { @deliver(site, message, edit deliveries, edit record) }
  if not messages.is_empty() { @finish_site() }
  deliveries
}

// Whether the plan gives the site these times.
spec fn gives(planned: Plan, name: Str, times: Times) -> Bool {
  any entry in planned.entries {
    name_key(entry.site.name) == name_key(name)
      and entry.restoration is some(restoration)
      and times == Times { outage_start: entry.site.outage_start, restore_by: restoration.at }
  }
}

// Whether the plan gives the record's site all the times that anyone may hold, and none for a
// contact who holds a withdrawal.
spec fn is_shown(record: Record, planned: Plan) -> Bool {
  every _, status in record.contacts {
    every times: Times {
      not status.may_hold(times) or gives(planned, record.site, times)
    }
  }
    and every entry in planned.entries {
      entry.restoration is none
        or name_key(entry.site.name) != name_key(record.site)
        or every contact in entry.site.contacts {
          record.contacts.get(contact_key(contact)) != :sent(:withdrawal)
        }
    }
}

// Without revising, a list can be corrected and sent again as long as all that was mailed stands.
fn check_times_are_kept(by_site: Map<Text, Standing>, records: Map<Text, Record>) {
  for key, record in records {
    site = by_site[key]
    if not site.agrees_with(record) { fail PlanChanged { record, given: site.times() } }
  }
}

fn record_of(name: Str, records: Map<Text, Record>) -> Record {
  records.get(name_key(name)) else Record { site: name, contacts: Map() }
}

// What the records said of a contact when the run began.
spec fn status_in(records: Map<Text, Record>, name: Str, contact: Address) -> Status? {
  if records.get(name_key(name)) is some(record) {
    record.contacts.get(contact_key(contact))
  } else {
    none
  }
}

// Whether this run gave the relay the delivery's message for its contact, with its outcome.
spec fn was_transmitted(delivery: Delivery) -> Bool {
  any Mailer.transmit(_, site, message, to, _) returned outcome {
    site.name() == delivery.site
      and delivery.message == message
      and to.has(delivery.contact)
      and outcome == delivery.outcome
  }
}

// Whether the relay refused every message that this run gave it for the delivery's site and
// contact.
spec fn was_never_taken(delivery: Delivery) -> Bool {
  every Mailer.transmit(_, site, _, to, _) returned outcome {
    site.name() != delivery.site or not to.has(delivery.contact) or outcome is :not_sent(_)
  }
}

// Whether this run, or the contact's status before it, bears out the delivery's outcome.
spec fn is_vouched_for(delivery: Delivery, status: Status?, planned: Plan) -> Bool {
  match delivery.outcome {
    :due => false
    :sent => was_transmitted(delivery)
    :sent_earlier => status is some(:sent(:times(times))) and gives(planned, delivery.site, times)
    :unconfirmed(id) => was_transmitted(delivery) or (status is some(known) and known.awaits(id))
    :not_sent(_) =>
      was_never_taken(delivery) and delivery.message is some(message) and is_news(message, status)
  }
}

// Whether a contact with this status certainly doesn't hold what the message says.
spec fn is_news(message: Message, status: Status?) -> Bool {
  status is none or (status is some(:sent(held)) and held != message.told())
}

// Returns what became of the message for each contact of each site that isn't refused. With
// `may_revise`, that's also for anyone else who's due a withdrawal or is unconfirmed.
pub fn send_notices(planned: Plan, sender: Address, may_revise: Bool) -> List<Delivery> {
  // Every message and every record goes through these two, and so is covered by their claims.
  claim never uses Mailer.transmit except [Mailer.notify]
  claim never uses Relay.transmit except [Mailer.transmit]
  claim never uses Archive.save_record except [Mailer.transmit]

  // The records are loaded once, by a function whose claims say that it loses none.
  claim never uses Archive.load_records except [load_records]
  claim load_records.calls.size <= 1

  claim before Relay.offer(_) { Archive.save_plan returned :saved }
  claim before Relay.transmit(_) { Archive.save_plan returned :saved }
  claim before Archive.save_plan(text) { text == planned.text() }
  claim if succeeds { Archive.save_plan returned :saved }

  // A message is written from what the plan says of its site, and is only a revision or a
  // withdrawal if those were asked for.
  claim before notice.write(site, message) {
    site.is_in(planned) and (may_revise or message is :first(_))
  }

  // Without revising, a plan is only saved if it shows all that may have been mailed. No other plan
  // is turned down.
  claim before Archive.save_plan(_) {
    may_revise
      or (last Archive.load_records returned :loaded(records)
        and every record in records { is_shown(record, planned) })
  }

  claim if fails PlanChanged { record, .. } {
    not may_revise and was_loaded(record) and not is_shown(record, planned)
  }

  claim if fails PlanChanged { Mailer.transmit never called }

  // A message goes only to those who are due it, once each. So it goes to nobody who's unconfirmed,
  // or who holds what it says.
  claim before Relay.transmit(text) {
    last notice.write(site, message) returned written
      and written == text
      and last Relay.offer(to) returned :ready(_)
      and last load_records returned records
      and to.all_distinct(contact => contact_key(contact))
      and every contact in to {
        site.owes(message, contact, status_in(records, site.name(), contact))
          and is_news(message, status_in(records, site.name(), contact))
      }
  }

  // In one run, each of a site's messages is written at most once, and is sent just once.
  claim before notice.write(site, message) {
    every notice.write(other, sent) returned _ {
      name_key(other.name()) != name_key(site.name()) or sent != message
    }
  }

  claim before Relay.transmit(_) { notice.write.calls.size == Relay.transmit.calls.size + 1 }

  // Everyone whom a message may reach is first put in its site's record.
  claim before Relay.transmit(_) {
    last notice.write(site, message) returned _
      and last Relay.offer(to) returned :ready(rejections)
      and last Archive.save_record(saved) returned :saved
      and name_key(saved.site) == name_key(site.name())
      and every index, contact in to {
        is_in_doubt(saved, contact, message)
          or any rejection in rejections { rejection.index == index }
      }
  }

  // Every contact of every planned site is reported.
  claim if succeeds {
    every entry in planned.entries {
      entry.restoration is none or every contact in entry.site.contacts {
        any delivery in result {
          delivery.site == entry.site.name and delivery.contact == contact
        }
      }
    }
  }

  // Nobody is reported as mailed, or perhaps mailed, unless this run did it or their site's record
  // says so. Nobody who may have their message is reported as not sent.
  claim if succeeds {
    last load_records returned records and every delivery in result {
      is_vouched_for(delivery, status_in(records, delivery.site, delivery.contact), planned)
    }
  }

  // Nobody is left unsent unless the relay refuses something or fails.
  claim if succeeds and is_relay_willing() {
    every delivery in result { delivery.outcome is not :not_sent(_) }
  }

  // No site is tried after three stalls in a row.
  claim before Relay.offer(_) { not ends_in_stalls(3) }

  records = load_records()
  by_site = standings(planned, records)
  if not may_revise { check_times_are_kept(by_site, records) }
  save_plan(planned.text())

  var mailer = Mailer { sender }, deliveries = List<Delivery>()
  for _, site in by_site {
    deliveries.append(mailer.notify(site, record_of(site.name(), records), may_revise))
  }

  deliveries
}

// Returns the messages that are due, with the rest of the report, and sends nothing.
pub fn preview(planned: Plan) -> List<Delivery> {
  records = load_records()
  var deliveries = List<Delivery>()
  for _, site in standings(planned, records) {
    deliveries.append(site.deliveries(record_of(site.name(), records)))
  }

  deliveries
}

// Records whether an unconfirmed message arrived. Returns its site, or none if no contact is
// waiting on that message.
pub fn settle(message_id: Str, arrived: Bool) -> Text? {
  claim before Archive.save_record(saved) {
    last Archive.load_records returned :loaded(records) and any record in records {
      saved.is_settled(record, message_id, arrived)
        and any _, status in record.contacts { status.awaits(message_id) }
    }
  }

  claim if succeeds { (result is not none) == Archive.save_record returned :saved }

  // It finds the message if any contact is waiting on it.
  claim if succeeds and result is none {
    last Archive.load_records returned :loaded(records) and every record in records {
      every _, status in record.contacts { not status.awaits(message_id) }
    }
  }

  for _, saved in load_records() {
    if not saved.contacts.any((_, status) => status.awaits(message_id)) { continue }
    var record = copy saved
    record.settle(message_id, arrived)
    save_record(record)
    return record.site
  }

  none
}
