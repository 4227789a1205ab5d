// Saves a plan, and mails its notices to the contacts who haven't had them yet.
import smtp { Address }
import uuid
import ./archive { Archive, Record }
import ./notice
import ./plan { Plan, Restoration, Times, times_of }
import ./relay { Relay }
import ./sites { Site, contact_key, name_key }
import ./standing { Delivery, Outcome, standings }

pub data ArchiveFailed { why: Text }

// The plan no longer shows some times in this record. `given` has the ones that it gives the site.
pub data PlanChanged { record: Record, given: Times? }

const no_answer = "no answer came in time"

// Whether this is among the records that the archive gave.
spec fn was_loaded(record: Record) -> Bool {
  last Archive.load_records returned :loaded(records)
    and any loaded in records { identical(loaded, record) }
}

// Returns the records of the sites that may have a notice, by `name_key`.
fn load_records() -> Map<Text, Record> {
  claim if succeeds {
    last Archive.load_records returned :loaded(records) and every record in records {
      record.contacts.is_empty()
        or (result.get(name_key(record.site)) is some(found) and identical(found, record))
    }
  }

  claim if succeeds {
    every key, record in result {
      was_loaded(record) and key == name_key(record.site) and not record.contacts.is_empty()
    }
  }

  records = match Archive.load_records() {
    :loaded(records) => records.filter(record => not record.contacts.is_empty())
    :failed(why) => fail ArchiveFailed { why }
    :timed_out | :canceled | :malformed => fail ArchiveFailed { why: no_answer }
  }

  // Keeping only one of them could mail the other's contacts again.
  by_site = Map.of(records, record => (name_key(record.site), copy record))
  if by_site.size < records.size { fail ArchiveFailed { why: "a site has two records" } }
  by_site
}

fn save_plan(text: Str) {
  match Archive.save_plan(text) {
    :saved => {}
    :failed(why) => fail ArchiveFailed { why }
    :timed_out | :canceled | :malformed => fail ArchiveFailed { why: no_answer }
  }
}

fn save_record(record: Record) {
  match Archive.save_record(record) {
    :saved => {}
    :failed(why) => fail ArchiveFailed { why }
    :timed_out | :canceled | :malformed => fail ArchiveFailed { why: no_answer }
  }
}

// What the relay said to one site's envelope. `refusals` has the reasons, by `contact_key`.
data Answer { accepted: List<Address>, refusals: Map<Text, Text> }

// `outage` is set once the relay is out of service. The other sites aren't tried after that, since
// each could wait minutes, count as another failed sign-in, or be left in doubt.
type Mailer { sender: Address, outage: Text? = none, stalls_in_a_row: Size = 0 }
  claim @stalls_in_a_row < 3 or @outage is not none

// One slow address mustn't hold up the later sites in every run, so a stall or two isn't an outage.
fn Mailer.count_stall(edit self, has_stalled: Bool) {
  @stalls_in_a_row = if has_stalled { @stalls_in_a_row + 1 } else { 0 }
  if @stalls_in_a_row >= 3 { @outage = "the relay stalled on three sites in a row" }
}

fn refuse_all(to: [Address], why: Str) -> Answer {
  Answer { accepted: [], refusals: Map.of(to, contact => (contact_key(contact), Text(why))) }
}

// Whether the relay has taken every contact and every message that it was given.
spec fn is_relay_willing() -> Bool {
  every Relay.offer(_) returned answer { answer is :ready(rejections) and rejections.is_empty() }
    and every Relay.transmit(_) returned answer { answer is :accepted }
}

// Whether each of the latest `count` sites that were tried was a stall.
spec fn ends_in_stalls(count: Int) -> Bool {
  calls = Relay.offer.calls
  calls.size >= count and every index in calls.size - count..calls.size {
    calls[index].result is :stalled(_, _) | :cut_short(:stalled(_, _))
  }
}

// Whether these are just the contacts whom the relay has agreed to take the next message for.
spec fn is_envelope(accepted: [Address]) -> Bool {
  last Relay.offer(to) returned :ready(rejections)
    and every contact in accepted { to.has(contact) }
    and every index, contact in to {
      accepted.has(contact) == every rejection in rejections { rejection.index != index }
    }
}

fn Mailer.offer(edit self, to: [Address]) -> Answer {
  proved require to.all_distinct(contact => contact_key(contact))
  claim result.accepted.is_empty() or is_envelope(result.accepted)
  claim every contact in result.accepted { to.has(contact) }
  claim every contact in to {
    result.accepted.has(contact) != result.refusals.has(contact_key(contact))
  }

  claim if old @outage is none and is_relay_willing() {
    @outage is none and result.refusals.is_empty()
  }

  if @outage is some(why) { return refuse_all(to, why) }

  reply = Relay.offer(to)
  @count_stall(reply is :stalled(_, _) | :cut_short(:stalled(_, _)))
  why: Text = match reply {
    :ready(rejections) => {
      var refusals = Map<Text, Text>()
      for at, rejection in rejections {
        invariant every index, contact in to {
          refusals.has(contact_key(contact)) == any done in rejections[..at] { done.index == index }
        }

        refusals[contact_key(to[rejection.index])] = rejection.why
      }

      return Answer {
        accepted: to.filter(contact => not refusals.has(contact_key(contact))),
        refusals,
      }
    }
    :refused(why, rejections)
        | :stalled(why, rejections)
        | :cut_short(:refused(why, rejections) | :stalled(why, rejections)) => {
      var answer = refuse_all(to, why)
      for rejection in rejections {
        answer.refusals[contact_key(to[rejection.index])] = rejection.why
      }

      return answer
    }
    :unavailable(why) => why
    :timed_out | :canceled | :malformed | :cut_short(_) => no_answer
  }

  @outage = why
  refuse_all(to, why)
}

// The contacts go on record before the message leaves, so that a crash at any point can't make a
// later run send it again.
fn Mailer.transmit(
  edit self,
  site: Site,
  restoration: Restoration,
  to: [Address],
  earlier: Record,
) -> Outcome {
  claim before Relay.transmit(_) {
    last Archive.save_record(saved) returned :saved
      and every contact in to { saved.contacts.has(contact_key(contact)) }
  }

  // They come off it only if the relay refuses the message, and are :sent only if it accepts it.
  claim before Archive.save_record(saved) {
    if Relay.transmit returned :refused(_) {
      saved.contacts == earlier.contacts
    } else {
      every contact in to {
        saved.contacts.get(contact_key(contact)) is some(status)
          and (status is :sent(_)) == Relay.transmit returned :accepted
      }
    }
  }

  // Nobody else's status changes.
  claim before Archive.save_record(saved) {
    every key: Text {
      to.any(contact => contact_key(contact) == key)
        or saved.contacts.get(key) == earlier.contacts.get(key)
    }
  }

  claim before Relay.transmit(message) {
    last notice.write(written_for) returned written
      and written_for == :planned(site, restoration)
      and written == message
  }

  claim if succeeds {
    match result {
      :sent => Relay.transmit returned :accepted
        and last Archive.save_record(saved) returned :saved
        and every contact in to {
          saved.contacts.get(contact_key(contact)) == :sent(:times(times_of(site, restoration)))
        }
      :not_sent(_) => Relay.transmit returned :refused(_)
        and last Archive.save_record(saved) returned :saved
        and saved.contacts == earlier.contacts
      :unconfirmed(id) => last Archive.save_record(saved) returned :saved and every contact in to {
        saved.contacts.get(contact_key(contact))
          == :unconfirmed(id, :times(times_of(site, restoration)), none)
      }
      :due | :sent_earlier => false
    }
  }

  id = "{uuid.v4(Random.bytes(16))}"
  message = notice.write(
    :planned(site, restoration),
    :first(times_of(site, restoration)),
    to,
    @sender,
    Clock.now(),
    id,
  )
  told = archive.Told.times(times_of(site, restoration))
  save_record(earlier.with_status(to, :unconfirmed(id, told, none)))

  outcome: Outcome = match Relay.transmit(message) {
    :accepted => :sent
    :refused(why) => :not_sent(why)
    :unanswered | :timed_out | :canceled | :malformed | :cut_short(_) => {
      @outage = "the relay didn't answer the message for {site.name}"
      return :unconfirmed(id)
    }
  }

  if outcome is :sent {
    save_record(earlier.with_status(to, :sent(told)))
  } else {
    save_record(earlier)
  }

  outcome
}

// Whether this run gave the relay the site's message for this contact, with this outcome.
spec fn was_transmitted(delivery: Delivery) -> Bool {
  any Mailer.transmit(_, site, _, to, _) returned outcome {
    site.name == delivery.site and to.has(delivery.contact) and outcome == delivery.outcome
  }
}

// Whether the relay refused every message that this run gave it for the delivery's site and
// contact.
spec fn was_never_taken(delivery: Delivery) -> Bool {
  every Mailer.transmit(_, site, _, to, _) returned outcome {
    site.name != delivery.site or not to.has(delivery.contact) or outcome is :not_sent(_)
  }
}

// Whether the record says what this delivery does.
spec fn is_on_record(delivery: Delivery, record: Record) -> Bool {
  match record.contacts.get(contact_key(delivery.contact)) {
    some(:sent(_)) => delivery.outcome is :sent_earlier
    some(:unconfirmed(id, _, _)) => delivery.outcome == :unconfirmed(id)
    none => false
  }
}

fn Mailer.notify(
  edit self,
  site: Site,
  restoration: Restoration,
  earlier: Record,
) -> List<Delivery> {
  proved require site.contacts.all_distinct(contact => contact_key(contact))

  // Only this site's contacts are named to the relay, and none who may have the notice already.
  claim before Relay.offer(to) {
    every contact in to {
      site.contacts.has(contact) and not earlier.contacts.has(contact_key(contact))
    }
  }

  // The message is this site's, and follows an envelope whose contacts have been put on record.
  claim before Relay.transmit(message) {
    last notice.write(written_for) returned written
      and written_for == :planned(site, restoration)
      and written == message
      and last Relay.offer(to) returned :ready(rejections)
      and last Archive.save_record(saved) returned :saved
      and identical(saved, Record { ..earlier, contacts: saved.contacts })
      and to.all_distinct(contact => contact_key(contact))
      and every index, contact in to {
        site.contacts.has(contact)
          and not earlier.contacts.has(contact_key(contact))
          and (saved.contacts.has(contact_key(contact))
            or any rejection in rejections { rejection.index == index })
      }
  }

  claim Relay.transmit.calls.size <= 1
  claim before Relay.transmit(_) { notice.write.calls.size == Relay.transmit.calls.size + 1 }
  claim before Mailer.transmit(_, _, _, to, _) { is_envelope(to) }
  claim every Mailer.transmit(_, mailed, _, _, _) returned _ { mailed.name == site.name }
  claim if succeeds {
    result.size == site.contacts.size and every index, delivery in result {
      delivery.site == site.name and delivery.contact == site.contacts[index]
    }
  }

  claim if succeeds {
    every delivery in result {
      delivery.outcome is :not_sent(_)
        or was_transmitted(delivery)
        or is_on_record(delivery, earlier)
    }
  }

  claim if succeeds {
    every delivery in result {
      delivery.outcome is not :not_sent(_)
        or (was_never_taken(delivery) and not earlier.contacts.has(contact_key(delivery.contact)))
    }
  }

  claim if succeeds and old @outage is none and is_relay_willing() {
    @outage is none and every delivery in result { delivery.outcome is not :not_sent(_) }
  }

  waiting = site.contacts.filter(contact => not earlier.contacts.has(contact_key(contact)))
  prove waiting.all_distinct(contact => contact_key(contact))
  answer = if waiting.is_empty() {
    Answer { accepted: [], refusals: Map() }
  } else {
    @offer(waiting)
  }

  transmitted: Outcome? = if answer.accepted.is_empty() {
    none
  } else {
    @transmit(site, restoration, answer.accepted, earlier)
  }

  site.contacts.map(contact => {
    key = contact_key(contact)
    outcome: Outcome = match (earlier.contacts.get(key), answer.refusals.get(key)) {
      (some(:sent(_)), _) => :sent_earlier
      (some(:unconfirmed(id, _, _)), _) => :unconfirmed(id)
      (none, some(why)) => :not_sent(why)
      (none, none) => transmitted else panic("a contact who isn't refused is accepted")
    }

    Delivery { site: site.name, contact, is_listed: true, message: none, outcome }
  })
}

// Whether the record is this site's, and has the times that the site is given.
spec fn agrees(record: Record, site: Site, restoration: Restoration) -> Bool {
  name_key(record.site) == name_key(site.name) and every _, status in record.contacts {
    status.other_times(times_of(site, restoration)) is none
  }
}

// Whether the plan gives the record's site the times that it was told.
spec fn is_shown(record: Record, planned: Plan) -> Bool {
  any entry in planned.entries {
    entry.restoration is some(restoration) and agrees(record, entry.site, restoration)
  }
}

// A list can be corrected and sent again, as long as it keeps every time that has been mailed.
fn check_times_are_kept(planned: Plan, records: Map<Text, Record>) {
  proved require every key, record in records { key == name_key(record.site) }
  claim succeeds == every _, record in records { is_shown(record, planned) }
  claim if fails changed {
    not is_shown(changed.record, planned)
      and any _, record in records { identical(record, changed.record) }
  }

  var times = Map<Text, Times>()
  for index, entry in planned.entries {
    invariant every done in planned.entries[..index] {
      if done.restoration is some(restoration) {
        times.get(name_key(done.site.name)) == times_of(done.site, restoration)
      }
    }

    invariant every key, time in times {
      any done in planned.entries[..index] {
        name_key(done.site.name) == key
          and done.restoration is some(restoration)
          and time == times_of(done.site, restoration)
      }
    }

    restoration = entry.restoration else continue
    times[name_key(entry.site.name)] = times_of(entry.site, restoration)
  }

  for key, record in records {
    given = times.get(key)
    if record.contacts.any((_, status) => status.other_times(given) is not none) {
      fail PlanChanged { record, given }
    }
  }
}

// Whether this run, or a loaded record of the delivery's site, bears out its outcome.
spec fn is_vouched_for(delivery: Delivery) -> Bool {
  was_transmitted(delivery)
    or (last Archive.load_records returned :loaded(records) and any record in records {
      name_key(record.site) == name_key(delivery.site) and is_on_record(delivery, record)
    })
}

// Returns what became of the notice for each contact of each site that isn't refused.
pub fn send_notices(planned: Plan, sender: Address) -> List<Delivery> {
  // Every message and every record goes through these two, and so is covered by their claims.
  claim never uses Mailer.transmit except [Mailer.notify]
  claim never uses Relay.transmit except [Mailer.transmit]
  claim never uses Archive.save_record except [Mailer.transmit]

  claim before Relay.offer(_) { Archive.save_plan returned :saved }
  claim before Relay.transmit(_) { Archive.save_plan returned :saved }
  claim before Archive.save_plan(text) { text == planned.text() }
  claim if succeeds { Archive.save_plan returned :saved }

  // A notice is only written for a site that isn't refused, and with the time in the plan.
  claim before notice.write(standing) {
    standing is :planned(site, restoration)
      and any entry in planned.entries { entry.site == site and entry.restoration == restoration }
  }

  // A plan is only saved if it shows every time that may have been mailed, and only a plan that
  // doesn't is turned down.
  claim before Archive.save_plan(_) {
    last Archive.load_records returned :loaded(records)
      and every record in records { record.contacts.is_empty() or is_shown(record, planned) }
  }

  claim if fails PlanChanged { record, .. } {
    was_loaded(record) and not record.contacts.is_empty() and not is_shown(record, planned)
  }

  claim if fails PlanChanged { Mailer.transmit never called }

  // The times that go on record are the plan's.
  claim before Archive.save_record(record) { is_shown(record, planned) }

  // Nobody gets a notice twice. A message goes only to its own site's contacts, and to none who is
  // in a record of that site.
  claim before Relay.transmit(message) {
    last notice.write(written_for) returned written
      and written_for is :planned(site, _)
      and written == message
      and last Relay.offer(to) returned :ready(_)
      and last Archive.load_records returned :loaded(records)
      and to.all_distinct(contact => contact_key(contact))
      and every contact in to {
        site.contacts.has(contact) and every record in records {
          name_key(record.site) != name_key(site.name)
            or not record.contacts.has(contact_key(contact))
        }
      }
  }

  // In one run, a site's notice is written at most once, and what's written is sent just once.
  claim before notice.write(site) {
    every notice.write(other) returned _ { name_key(other.name()) != name_key(site.name()) }
  }

  claim before Relay.transmit(_) { notice.write.calls.size == Relay.transmit.calls.size + 1 }

  // Everyone whom a message may reach is first put in its site's record, and whoever was in that
  // record stays there.
  claim before Relay.transmit(_) {
    last notice.write(written_for) returned _
      and written_for is :planned(site, restoration)
      and last Relay.offer(to) returned :ready(rejections)
      and last Archive.save_record(saved) returned :saved
      and agrees(saved, site, restoration)
      and every index, contact in to {
        saved.contacts.has(contact_key(contact))
          or any rejection in rejections { rejection.index == index }
      }
  }

  claim before Archive.save_record(saved) {
    last Archive.load_records returned :loaded(records) and every record in records {
      name_key(record.site) != name_key(saved.site)
        or every key, status in record.contacts { saved.contacts.get(key) == status }
    }
  }

  // Every contact of every planned site is reported.
  claim if succeeds {
    every entry in planned.entries {
      entry.restoration is none or every contact in entry.site.contacts {
        any delivery in result {
          delivery.site == entry.site.name and delivery.contact == contact
        }
      }
    }
  }

  // Nobody is reported as mailed, or perhaps mailed, unless this run did it or their site's record
  // says so.
  claim if succeeds {
    every delivery in result { delivery.outcome is :not_sent(_) or is_vouched_for(delivery) }
  }

  // Nobody who may have the notice, from this run or by their site's record, is reported as not
  // sent.
  claim if succeeds {
    every delivery in result {
      delivery.outcome is not :not_sent(_) or was_never_taken(delivery)
    }
  }

  claim if succeeds {
    last Archive.load_records returned :loaded(records) and every record in records {
      every delivery in result {
        delivery.outcome is not :not_sent(_)
          or name_key(record.site) != name_key(delivery.site)
          or not record.contacts.has(contact_key(delivery.contact))
      }
    }
  }

  // Nobody is left unsent unless the relay refuses something or fails.
  claim if succeeds and is_relay_willing() {
    every delivery in result { delivery.outcome is not :not_sent(_) }
  }

  // No site is tried after three stalls in a row.
  claim before Relay.offer(_) { not ends_in_stalls(3) }

  records = load_records()
  check_times_are_kept(planned, records)
  save_plan(planned.text())

  var mailer = Mailer { sender }, deliveries = List<Delivery>()
  for index, entry in planned.entries {
    invariant notice.write.calls.size == Relay.transmit.calls.size
    invariant every notice.write(written) returned _ {
      any done in planned.entries[..index] { done.site.name == written.name() }
    }

    invariant every done in planned.entries[..index] {
      done.restoration is none or every contact in done.site.contacts {
        any delivery in deliveries {
          delivery.site == done.site.name and delivery.contact == contact
        }
      }
    }

    invariant every Mailer.transmit(_, mailed, _, _, _) returned _ {
      any done in planned.entries[..index] { done.site.name == mailed.name }
    }

    invariant every delivery in deliveries {
      any done in planned.entries[..index] { done.site.name == delivery.site }
    }

    invariant every delivery in deliveries {
      delivery.outcome is not :not_sent(_) or was_never_taken(delivery)
    }

    invariant every delivery in deliveries {
      if delivery.outcome is :not_sent(_) and records.get(name_key(delivery.site)) is some(record) {
        not record.contacts.has(contact_key(delivery.contact))
      }
    }

    invariant if mailer.outage is none { not ends_in_stalls(mailer.stalls_in_a_row + 1) }

    invariant if is_relay_willing() {
      mailer.outage is none
        and every delivery in deliveries { delivery.outcome is not :not_sent(_) }
    }

    restoration = entry.restoration else continue
    site = entry.site
    earlier = record_of(site.name, records)

    prove site.contacts.all_distinct(contact => contact_key(contact))
    prove agrees(earlier, site, restoration)

    // This site hasn't come up before, so its message can't make an earlier report untrue.
    prove every delivery in deliveries { delivery.site != site.name }
    prove every Mailer.transmit(_, mailed, _, _, _) returned _ { mailed.name != site.name }
    deliveries.append(mailer.notify(site, restoration, earlier))
  }

  deliveries
}

fn record_of(name: Str, records: Map<Text, Record>) -> Record {
  records.get(name_key(name)) else Record { site: name, contacts: Map() }
}

// Returns the messages that are due, with the rest of the report, and sends nothing.
pub fn preview(planned: Plan) -> List<Delivery> {
  records = load_records()
  var deliveries = List<Delivery>()
  for _, site in standings(planned, records) {
    deliveries.append(site.deliveries(record_of(site.name(), records)))
  }

  deliveries
}

// Records whether an unconfirmed message arrived. Returns its site, or none if no contact is
// waiting on that message.
pub fn settle(message_id: Str, arrived: Bool) -> Text? {
  claim before Archive.save_record(saved) {
    last Archive.load_records returned :loaded(records) and any record in records {
      saved.is_settled(record, message_id, arrived)
        and any _, status in record.contacts { status.awaits(message_id) }
    }
  }

  claim if succeeds { (result is not none) == Archive.save_record returned :saved }

  // It finds the message if any contact is waiting on it.
  claim if succeeds and result is none {
    last Archive.load_records returned :loaded(records) and every record in records {
      every _, status in record.contacts { not status.awaits(message_id) }
    }
  }

  for _, saved in load_records() {
    if not saved.contacts.any((_, status) => status.awaits(message_id)) { continue }
    var record = copy saved
    record.settle(message_id, arrived)
    save_record(record)
    return record.site
  }

  none
}
