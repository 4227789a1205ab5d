// Saves a plan, and mails each contact the message that they're due.
import smtp { Address }
import uuid
import ./archive {
  Archive, Record, Status, load_records, record_of, save_plan, save_record, was_loaded,
}
import ./changes { PlanChanged, agreeing_is_being_shown, check_times_are_kept, is_shown }
import ./notice
import ./plan { Plan }
import ./relay { Relay }
import ./selection { NoSuchSite, Selection }
import ./sites { contact_key, name_key }
import ./standing { Delivery, Message, Outcome, Standing, standings }

const no_answer = "no answer came in time"

// What the relay said to one message's envelope. `refusals` has the reasons, by `contact_key`.
data Answer { accepted: List<Address>, refusals: Map<Text, Text> }

// `outage` is set once the relay is out of service. The other sites aren't tried after that, since
// each could wait minutes, count as another failed sign-in, or be left in doubt.
// `stall` is set if the current site has stalled, and its other messages aren't tried either.
type Mailer {
  sender: Address,
  outage: Text? = none,
  stall: Text? = none,
  stalls_in_a_row: Size = 0,
}
  claim @stalls_in_a_row < 3 or @outage is not none

// One slow address mustn't hold up the later sites in every run, so a stall or two isn't an outage.
fn Mailer.finish_site(edit self) {
  claim @stall is none
    and @stalls_in_a_row == if old @stall is none { 0 } else { old @stalls_in_a_row + 1 }
  claim (@outage is none) == (old @outage is none and @stalls_in_a_row < 3)

  @stalls_in_a_row = if @stall.take() is none { 0 } else { @stalls_in_a_row + 1 }
  if @stalls_in_a_row >= 3 { @outage = "the relay stalled on three sites in a row" }
}

fn refuse_all(to: [Address], why: Str) -> Answer {
  Answer { accepted: [], refusals: Map.of(to, contact => (contact_key(contact), Text(why))) }
}

// Whether the relay has taken every contact and every message that it was given.
spec fn is_relay_willing() -> Bool {
  every Relay.offer(_) returned answer { answer is :ready(rejections) and rejections.is_empty() }
    and every Relay.transmit(_) returned answer { answer is :accepted }
}

// Whether each of the latest `count` envelopes was a stall.
spec fn ends_in_stalls(count: Int) -> Bool {
  calls = Relay.offer.calls
  calls.size >= count and every index in calls.size - count..calls.size {
    calls[index].result is :stalled(_, _) | :cut_short(:stalled(_, _))
  }
}

// Whether these are just the contacts whom the relay has agreed to take the next message for.
spec fn is_envelope(accepted: [Address]) -> Bool {
  last Relay.offer(to) returned :ready(rejections)
    and every contact in accepted { to.has(contact) }
    and every index, contact in to {
      accepted.has(contact) == every rejection in rejections { rejection.index != index }
    }
}

fn Mailer.offer(edit self, to: [Address]) -> Answer {
  proved require to.all_distinct(contact => contact_key(contact))
  claim result.accepted.is_empty() or is_envelope(result.accepted)
  claim every contact in result.accepted { to.has(contact) }
  claim every contact in to {
    result.accepted.has(contact) != result.refusals.has(contact_key(contact))
  }

  // Nothing is tried after an outage or the site's stall, and just a stall is noted as one.
  claim Relay.offer.calls.size <= 1
  claim before Relay.offer(_) { old @outage is none and old @stall is none }
  claim (@stall is not none) == (old @stall is not none or ends_in_stalls(1))
  claim Relay.offer.calls.size == if old @outage is none and old @stall is none { 1 } else { 0 }
  claim @stalls_in_a_row == old @stalls_in_a_row and (old @outage is none or @outage is not none)

  claim if old @outage is none and old @stall is none and is_relay_willing() {
    @outage is none and @stall is none and result.refusals.is_empty()
  }

  if (@outage else @stall) is some(why) { return refuse_all(to, why) }

  reply = Relay.offer(to)
  if reply is :stalled(why, _) | :cut_short(:stalled(why, _)) { @stall = why }
  why: Text = match reply {
    :ready(rejections) => {
      var refusals = Map<Text, Text>()
      for at, rejection in rejections {
        invariant every index, contact in to {
          refusals.has(contact_key(contact)) == any done in rejections[..at] { done.index == index }
        }

        refusals[contact_key(to[rejection.index])] = rejection.why
      }

      return Answer {
        accepted: to.filter(contact => not refusals.has(contact_key(contact))),
        refusals,
      }
    }
    :refused(why, rejections)
        | :stalled(why, rejections)
        | :cut_short(:refused(why, rejections) | :stalled(why, rejections)) => {
      var answer = refuse_all(to, why)
      for rejection in rejections {
        answer.refusals[contact_key(to[rejection.index])] = rejection.why
      }

      return answer
    }
    :unavailable(why) => why
    :timed_out | :canceled | :malformed | :cut_short(_) => no_answer
  }

  @outage = why
  refuse_all(to, why)
}

// The contacts go on record before the message leaves, so that a crash at any point can't make a
// later run send it again. `record` is left as it was last saved.
fn Mailer.transmit(
  edit self,
  site: Standing,
  message: Message,
  to: [Address],
  edit record: Record,
) -> Outcome {
  claim before Relay.transmit(_) {
    last Archive.save_record(saved) returned :saved
      and every contact in to { is_in_doubt(saved, contact, message) }
  }

  // They go back to what they held only if the relay refuses the message, and are :sent only if it
  // accepts it.
  claim before Archive.save_record(saved) {
    if Relay.transmit returned :refused(_) {
      saved.contacts == (old record).contacts
    } else if Relay.transmit returned :accepted {
      every contact in to {
        saved.contacts.get(contact_key(contact)) == :sent(message.told())
      }
    } else {
      every contact in to { is_in_doubt(saved, contact, message) }
    }
  }

  // Nobody else's status changes.
  claim before Archive.save_record(saved) {
    saved.site == (old record).site and every key: Text {
      to.any(contact => contact_key(contact) == key)
        or saved.contacts.get(key) == (old record).contacts.get(key)
    }
  }

  claim before Relay.transmit(text) {
    last notice.write(site, message) returned written and written == text
  }

  claim if succeeds {
    @stall == old @stall
      and @stalls_in_a_row == old @stalls_in_a_row
      and record.site == (old record).site
      and (@outage == old @outage
        or (@outage is not none and not Relay.transmit returned :accepted))
  }

  claim if succeeds {
    last Archive.save_record(saved) returned :saved and identical(saved, record) and match result {
      :sent => Relay.transmit returned :accepted and every contact in to {
        record.contacts.get(contact_key(contact)) == :sent(message.told())
      }
      :not_sent(_) => Relay.transmit returned :refused(_) and identical(record, old record)
      :unconfirmed(id) => every contact in to {
        record.contacts.get(contact_key(contact))
          == :unconfirmed(id, message.told(), message.replaces())
      }
      :due | :sent_earlier => false
    }
  }

  id = "{uuid.v4(Random.bytes(16))}"
  text = notice.write(site, message, to, @sender, Clock.now(), id)
  in_doubt = record.with_status(to, :unconfirmed(id, message.told(), message.replaces()))
  save_record(in_doubt)

  outcome: Outcome = match Relay.transmit(text) {
    :accepted => :sent
    :refused(why) => :not_sent(why)
    :unanswered | :timed_out | :canceled | :malformed | :cut_short(_) => {
      @outage = "the relay didn't answer the message for {site.name()}"
      record = in_doubt
      return :unconfirmed(id)
    }
  }

  if outcome is :sent { record = record.with_status(to, :sent(message.told())) }
  save_record(record)
  outcome
}

// Whether the record says that the contact has either this message or what it replaces.
spec fn is_in_doubt(record: Record, contact: Address, message: Message) -> Bool {
  record.contacts.get(contact_key(contact)) is some(:unconfirmed(_, told, held))
    and told == message.told()
    and held == message.replaces()
}

spec fn is_waiting(contact: Address, message: Message, deliveries: [Delivery]) -> Bool {
  any delivery in deliveries { delivery.contact == contact and delivery.message == message }
}

// Whether the outcome is what became of the delivery's message in this run.
spec fn is_as_it_went(delivery: Delivery) -> Bool {
  match delivery.outcome {
    :sent | :unconfirmed(_) => was_transmitted(delivery)
    :not_sent(_) => was_never_taken(delivery)
    :due | :sent_earlier => false
  }
}

// Whether this is the record that was saved last, or else the earlier one if none has been saved.
spec fn is_latest(record: Record, earlier: Record) -> Bool {
  (Archive.save_record never called and identical(record, earlier))
    or (last Archive.save_record(saved) returned :saved and identical(saved, record))
}

spec fn is_none_unsent(deliveries: [Delivery]) -> Bool {
  every delivery in deliveries { delivery.outcome is not :not_sent(_) }
}

// Sends one message to everyone who's due it, and fills in what became of their copies.
fn Mailer.deliver(
  edit self,
  site: Standing,
  message: Message,
  edit deliveries: List<Delivery>,
  edit record: Record,
) {
  proved require deliveries.all_distinct(delivery => contact_key(delivery.contact))
  proved require every delivery in deliveries { delivery.site == site.name() }

  // The relay is tried at most once, and not after an outage or the site's stall.
  claim before Relay.offer(_) {
    old @outage is none and old @stall is none and Relay.offer.calls.size == 0
  }

  // Only those who are due the message are named to the relay.
  claim before Relay.offer(to) {
    every contact in to { is_waiting(contact, message, old deliveries) }
  }

  // The message follows an envelope whose contacts have been put on record.
  claim before Relay.transmit(text) {
    last notice.write(site, message) returned written
      and written == text
      and last Relay.offer(to) returned :ready(rejections)
      and last Archive.save_record(saved) returned :saved
      and saved.site == (old record).site
      and to.all_distinct(contact => contact_key(contact))
      and every index, contact in to {
        is_waiting(contact, message, old deliveries)
          and (is_in_doubt(saved, contact, message)
            or any rejection in rejections { rejection.index == index })
      }
  }

  claim before Relay.transmit(_) { notice.write.calls.size == Relay.transmit.calls.size + 1 }
  claim if succeeds { notice.write.calls.size == Relay.transmit.calls.size }
  claim before Mailer.transmit(_, _, _, _, given) {
    identical(given, old record) and Archive.save_record never called
  }

  claim if succeeds { is_latest(record, old record) }
  claim before Mailer.transmit(_, _, _, to, _) { is_envelope(to) }
  claim every notice.write(written_for, written) returned _ {
    written_for == site and written == message
  }

  claim every Mailer.transmit(_, mailed, sent, to, _) returned _ {
    mailed == site
      and sent == message
      and every contact in to { is_waiting(contact, message, old deliveries) }
  }

  claim if succeeds {
    deliveries.size == old deliveries.size and every index, delivery in deliveries {
      if (old deliveries)[index].message == message {
        delivery == Delivery { ..(old deliveries)[index], outcome: delivery.outcome }
          and is_as_it_went(delivery)
      } else {
        delivery == (old deliveries)[index]
      }
    }
  }

  claim if succeeds and old @outage is none and old @stall is none and is_relay_willing() {
    @outage is none
      and @stall is none
      and (is_none_unsent(deliveries) or not is_none_unsent(old deliveries))
  }

  claim if succeeds {
    record.site == (old record).site
      and @stalls_in_a_row == old @stalls_in_a_row
      and (old @outage is none or @outage is not none)
      and (@stall is not none) == (old @stall is not none or ends_in_stalls(1))
      and Relay.offer.calls.size == if old @outage is none and old @stall is none { 1 } else { 0 }
  }

  waiting = deliveries.filter(delivery => delivery.message == message)
  prove waiting.all_distinct(delivery => contact_key(delivery.contact))
  answer = @offer(waiting.map(delivery => delivery.contact))
  transmitted: Outcome? = if answer.accepted.is_empty() {
    none
  } else {
    @transmit(site, message, answer.accepted, edit record)
  }

  for edit delivery in deliveries {
    if delivery.message != message { continue }
    delivery.outcome = match answer.refusals.get(contact_key(delivery.contact)) {
      some(why) => :not_sent(why)
      none => transmitted else panic("a contact who isn't refused is accepted")
    }
  }
}

// Whether the relay accepted a message about the site for the contact who has this key.
spec fn was_mailed(name: Str, key: Str) -> Bool {
  any Mailer.transmit(_, site, _, to, _) returned :sent {
    site.name() == name and any contact in to { contact_key(contact) == key }
  }
}

// Whether this run has mailed everyone who may have held other times than the site's, and each of
// its contacts who didn't hold the site's.
spec fn is_up_to_date(site: Standing, earlier: Record) -> Bool {
  every key, status in earlier.contacts {
    status.other_times(site.times()) is none or was_mailed(site.name(), key)
  }
    and every contact in site.contacts() {
      (earlier.contacts.get(contact_key(contact)) is some(:sent(:times(times)))
          and site.times() == times)
        or was_mailed(site.name(), contact_key(contact))
    }
}

spec fn is_all_sent(deliveries: [Delivery]) -> Bool {
  every delivery in deliveries { delivery.outcome is :sent | :sent_earlier }
}

// Whether this run, or else the site's earlier record, bears out what the delivery says.
spec fn is_vouched_for(delivery: Delivery, site: Standing, earlier: Record) -> Bool {
  if delivery.message is none {
    site.explains(delivery, earlier)
  } else {
    site.explains(Delivery { ..delivery, outcome: :due }, earlier) and is_as_it_went(delivery)
  }
}

// Returns a site's part of the report, as it stands before anything is sent.
fn outlook(site: Standing, earlier: Record, may_revise: Bool) -> List<Delivery> {
  proved require site.contacts().all_distinct(contact => contact_key(contact))
  proved require may_revise or site.agrees_with(earlier)
  claim every delivery in result { site.explains(delivery, earlier) }
  claim result.all_distinct(delivery => contact_key(delivery.contact))
  claim every contact in site.contacts() {
    any delivery in result { delivery.contact == contact }
  }

  claim every key, status in earlier.contacts {
    status.other_times(site.times()) is none
      or any delivery in result { contact_key(delivery.contact) == key }
  }

  claim every delivery in result { may_revise or delivery.message is none | some(:first(_)) }
  claim if is_all_sent(result) { is_up_to_date(site, earlier) }

  var deliveries = site.deliveries(earlier)
  if not may_revise { deliveries.retain(delivery => delivery.is_listed) }
  deliveries
}

// Sends each of the messages that a site's contacts are due.
fn Mailer.notify(edit self, site: Standing, earlier: Record, may_revise: Bool) -> List<Delivery> {
  proved require site.contacts().all_distinct(contact => contact_key(contact))
  proved require may_revise or site.agrees_with(earlier)
  proved require @stall is none

  claim before notice.write(written_for, message) {
    written_for == site
      and (may_revise or message is :first(_))
      and every notice.write(_, sent) returned _ { sent != message }
  }

  claim before Mailer.deliver(_, mailed, message, deliveries, record) {
    mailed == site and record.site == earlier.site and every delivery in deliveries {
      delivery.message != message
        or site.owes(message, delivery.contact, earlier.contacts.get(contact_key(delivery.contact)))
    }
  }

  // Each message's record is made from the one before it, so that none undoes another.
  claim before Mailer.transmit(_, _, _, _, record) { is_latest(record, earlier) }

  claim before Relay.transmit(_) { notice.write.calls.size == Relay.transmit.calls.size + 1 }
  claim if succeeds { notice.write.calls.size == Relay.transmit.calls.size }
  claim every notice.write(written_for) returned _ { written_for == site }
  claim every Mailer.transmit(_, mailed, _, _, _) returned _ { mailed == site }
  claim if succeeds {
    every contact in site.contacts() {
      any delivery in result { delivery.contact == contact }
    }
  }

  claim if succeeds {
    every delivery in result { is_vouched_for(delivery, site, earlier) }
  }

  claim if succeeds and is_all_sent(result) { is_up_to_date(site, earlier) }
  claim if succeeds and old @outage is none and is_relay_willing() {
    @outage is none and is_none_unsent(result)
  }

  // A site that stalls is given up, and counts once, however its earlier messages went.
  claim before Relay.offer(_) { old @outage is none and not ends_in_stalls(1) }
  claim if succeeds {
    @stall is none
      and not ends_in_stalls(2)
      and (old @outage is none or @outage is not none)
      and (old @outage is not none
        or @stalls_in_a_row
          == if ends_in_stalls(1) {
            old @stalls_in_a_row + 1
          } else if Relay.offer.calls.size > 0 {
            0
          } else {
            old @stalls_in_a_row
          })
  }

  var deliveries = outlook(site, earlier, may_revise), record = copy earlier
  spec due = deliveries
  messages = Set.of(deliveries.filter_map(delivery => delivery.message))
  prove every delivery in due {
    if delivery.message is some(message) { messages.has(message) }
  }

  prove every message in messages {
    any delivery in due { delivery.message == message }
  }

  for message in messages {
    invariant deliveries.size == due.size and every index, delivery in deliveries {
      delivery == Delivery { ..due[index], outcome: delivery.outcome }
    }

    invariant every index, delivery in deliveries {
      if delivery.message is some(sent) and not _rest.has(sent) {
        is_as_it_went(delivery)
      } else {
        delivery.outcome == due[index].outcome
      }
    }

    invariant record.site == earlier.site and is_latest(record, earlier)
    invariant notice.write.calls.size == Relay.transmit.calls.size
    invariant every notice.write(written_for, sent) returned _ {
      written_for == site and not _rest.has(sent)
    }

    invariant every Mailer.transmit(_, mailed, _, _, _) returned _ { mailed == site }
    invariant every Mailer.transmit(_, _, sent, to, _) returned _ {
      not _rest.has(sent) and every contact in to { is_waiting(contact, sent, due) }
    }

    invariant if old @outage is none and is_relay_willing() {
      @outage is none and @stall is none and is_none_unsent(deliveries)
    }

    invariant @stalls_in_a_row == old @stalls_in_a_row
      and (old @outage is none or @outage is not none)
    invariant (@stall is not none) == ends_in_stalls(1) and not ends_in_stalls(2)
    invariant Relay.offer.calls.size == 0 or not messages.is_empty()
    invariant every sent in messages {
      old @outage is not none or _rest.has(sent) or Relay.offer.calls.size > 0
    }

    invariant old @outage is not none or @outage is none or Relay.offer.calls.size > 0

    // Each contact is due just one message, so no other can make their outcome untrue.
    prove every delivery in deliveries {
      is_waiting(delivery.contact, message, deliveries) == (delivery.message == message)
    }

    prove every Mailer.transmit(_, _, _, to, _) returned _ {
      every delivery in deliveries { delivery.message != message or not to.has(delivery.contact) }
    }

    prove old @outage is not none
      or Relay.offer.calls.size > 0
      or (@outage is none and @stall is none)
    @deliver(site, message, edit deliveries, edit record)
    prove old @outage is not none or Relay.offer.calls.size > 0
  }

  prove every delivery in deliveries { is_vouched_for(delivery, site, earlier) }
  prove every delivery in deliveries {
    delivery.outcome is not :sent or was_mailed(site.name(), contact_key(delivery.contact))
  }

  prove every contact in site.contacts() {
    any delivery in deliveries { delivery.contact == contact }
  }

  prove every key, status in earlier.contacts {
    status.other_times(site.times()) is none
      or any delivery in deliveries { contact_key(delivery.contact) == key }
  }

  if not messages.is_empty() { @finish_site() }
  deliveries
}

// What the records said of a contact when the run began.
spec fn status_in(records: Map<Text, Record>, name: Str, contact: Address) -> Status? {
  if records.get(name_key(name)) is some(record) {
    record.contacts.get(contact_key(contact))
  } else {
    none
  }
}

// Whether this run gave the relay the delivery's message for its contact, with its outcome.
spec fn was_transmitted(delivery: Delivery) -> Bool {
  any Mailer.transmit(_, site, message, to, _) returned outcome {
    site.name() == delivery.site
      and delivery.message == message
      and to.has(delivery.contact)
      and outcome == delivery.outcome
  }
}

// Whether the relay refused every message that this run gave it for the delivery's site and
// contact.
spec fn was_never_taken(delivery: Delivery) -> Bool {
  every Mailer.transmit(_, site, _, to, _) returned outcome {
    site.name() != delivery.site or not to.has(delivery.contact) or outcome is :not_sent(_)
  }
}

// Whether this run, or the contact's status before it, bears out the delivery's outcome.
spec fn is_true(delivery: Delivery, status: Status?, planned: Plan, only: Selection) -> Bool {
  match delivery.message {
    some(message) => is_news(message, status)
      and if only.covers(delivery.site) {
        is_as_it_went(delivery)
      } else {
        delivery.outcome is :due
      }
    none => match status {
      some(:sent(:times(times))) =>
        delivery.outcome is :sent_earlier and planned.gives(delivery.site, times)
      some(:unconfirmed(id, _, _)) => delivery.outcome == :unconfirmed(id)
      else => false
    }
  }
}

// Whether a contact with this status certainly doesn't hold what the message says.
spec fn is_news(message: Message, status: Status?) -> Bool {
  status is none or (status is some(:sent(held)) and held != message.told())
}

// Whether a site with this name is listed, or may have been mailed.
spec fn is_known(name: Str, planned: Plan, records: Map<Text, Record>) -> Bool {
  records.has(name_key(name))
    or any entry in planned.entries { name_key(entry.site.name) == name_key(name) }
}

// Returns what became of the message for each contact of each site that isn't refused. With
// `may_revise`, that's also for anyone else who's due a withdrawal or is unconfirmed. The sites
// that `only` leaves out are returned too, with their messages still :due.
pub fn send_notices(
  planned: Plan,
  sender: Address,
  may_revise: Bool,
  only: Selection,
) -> List<Delivery> {
  // Every message and every record goes through these three, and so is covered by their claims.
  claim never uses Mailer.deliver except [Mailer.notify]
  claim never uses Relay.offer except [Mailer.deliver]
  claim never uses Mailer.transmit except [Mailer.deliver]
  claim never uses Relay.transmit except [Mailer.transmit]
  claim never uses Archive.save_record except [Mailer.transmit]

  // The records are loaded once, by a function whose claims say that it loses none.
  claim never uses Archive.load_records except [load_records]
  claim load_records.calls.size <= 1

  claim before Relay.offer(_) { Archive.save_plan returned :saved }
  claim before Relay.transmit(_) { Archive.save_plan returned :saved }
  claim before Archive.save_plan(text) { text == planned.text() }
  claim if succeeds { Archive.save_plan returned :saved }

  // A message is written from what the plan says of its site, and is only a revision or a
  // withdrawal if those were asked for.
  claim before notice.write(site, message) {
    site.is_in(planned) and (may_revise or message is :first(_))
  }

  // Nobody is mailed about a site that isn't selected, and its record doesn't change.
  claim before Mailer.deliver(_, site, _, _, _) { only.covers(site.name()) }
  claim before notice.write(site, _) { only.covers(site.name()) }

  // A plan is only saved if each name is a site's. No other name is turned down.
  claim before Archive.save_plan(_) {
    last load_records returned records
      and every name in only.names { is_known(name, planned, records) }
  }

  claim if fails NoSuchSite {
    Archive.save_plan never called
      and Mailer.transmit never called
      and last load_records returned records
      and any name in only.names { not is_known(name, planned, records) }
  }

  // Without revising, a plan is only saved if it shows all that may have been mailed. No other plan
  // is turned down.
  claim before Archive.save_plan(_) {
    may_revise
      or (last Archive.load_records returned :loaded(records)
        and every record in records { is_shown(record, planned) })
  }

  claim if fails PlanChanged { record, .. } {
    not may_revise and was_loaded(record) and not is_shown(record, planned)
  }

  claim if fails PlanChanged { Mailer.transmit never called }

  // A message is only for those who are due it, and goes in their site's record. So it's for nobody
  // who's unconfirmed, or who holds what it says.
  claim before Mailer.deliver(_, site, message, deliveries, record) {
    last load_records returned records
      and name_key(record.site) == name_key(site.name())
      and every delivery in deliveries {
        status = status_in(records, site.name(), delivery.contact)
        delivery.message != message
          or (site.owes(message, delivery.contact, status) and is_news(message, status))
      }
  }

  // In one run, each of a site's messages is written at most once, and is sent just once.
  claim before notice.write(site, message) {
    every notice.write(other, sent) returned _ {
      name_key(other.name()) != name_key(site.name()) or sent != message
    }
  }

  claim before Relay.transmit(_) { notice.write.calls.size == Relay.transmit.calls.size + 1 }

  // A site's saves begin from the record that was loaded, and it has no others in the run.
  claim before Mailer.notify(_, site, earlier, _) {
    last load_records returned records
      and identical(earlier, record_of(site.name(), records))
      and every Mailer.notify(_, other, _, _) returned _ {
        name_key(other.name()) != name_key(site.name())
      }
  }

  // Every contact of every planned site is reported.
  claim if succeeds {
    every entry in planned.entries {
      entry.restoration is none or every contact in entry.site.contacts {
        any delivery in result {
          delivery.site == entry.site.name and delivery.contact == contact
        }
      }
    }
  }

  // Nobody is reported as mailed, or perhaps mailed, unless this run did it or their site's record
  // says so. Nobody who may have their message is reported as not sent.
  claim if succeeds {
    last load_records returned records and every delivery in result {
      is_true(delivery, status_in(records, delivery.site, delivery.contact), planned, only)
    }
  }

  // If all of them are reported as sent, nobody is left with times that the plan doesn't give, and
  // no planned site's contact is left without the ones that it does.
  claim if succeeds and is_all_sent(result) {
    last load_records returned records
      and last standings(planned, given) returned by_site
      and identical(given, records)
      and every _, site in by_site { is_up_to_date(site, record_of(site.name(), records)) }
  }

  // Nobody at a selected site is left unsent unless the relay refuses something or fails.
  claim if succeeds and is_relay_willing() { is_none_unsent(result) }

  // No site is tried after three stalls in a row.
  claim before Relay.offer(_) { not ends_in_stalls(3) }

  records = load_records()
  by_site = standings(planned, records)
  only.check(by_site)
  prove every key, record in records {
    by_site[key].agrees_with(record) == is_shown(record, planned)
  } by {
    agreeing_is_being_shown(by_site[key], record, planned)
  }

  if not may_revise { check_times_are_kept(by_site, records) }
  save_plan(planned.text())

  var mailer = Mailer { sender }, deliveries = List<Delivery>()
  for _, site in by_site {
    invariant mailer.stall is none
    invariant notice.write.calls.size == Relay.transmit.calls.size
    invariant every notice.write(written) returned _ { not _rest.has(name_key(written.name())) }
    invariant every Mailer.notify(_, done, _, _) returned _ { not _rest.has(name_key(done.name())) }
    invariant every Mailer.transmit(_, mailed, _, _, _) returned _ {
      not _rest.has(name_key(mailed.name()))
    }

    invariant every delivery in deliveries { not _rest.has(name_key(delivery.site)) }
    invariant every key, done in by_site {
      _rest.has(key) or every contact in done.contacts() {
        any delivery in deliveries { delivery.site == done.name() and delivery.contact == contact }
      }
    }

    invariant every delivery in deliveries {
      is_true(delivery, status_in(records, delivery.site, delivery.contact), planned, only)
    }

    invariant if is_all_sent(deliveries) {
      every key, done in by_site {
        _rest.has(key) or is_up_to_date(done, record_of(done.name(), records))
      }
    }

    invariant if mailer.outage is none { not ends_in_stalls(mailer.stalls_in_a_row + 1) }
    invariant if is_relay_willing() { mailer.outage is none and is_none_unsent(deliveries) }

    earlier = record_of(site.name(), records)
    prove site.is_in(planned)
    prove site.contacts().all_distinct(contact => contact_key(contact))
    prove name_key(earlier.site) == name_key(site.name())

    // This site hasn't come up before, so its messages can't make an earlier report untrue.
    prove every delivery in deliveries { delivery.site != site.name() }
    prove every Mailer.transmit(_, mailed, _, _, _) returned _ { mailed.name() != site.name() }
    if only.has(site.name()) {
      deliveries.append(mailer.notify(site, earlier, may_revise))
    } else {
      deliveries.append(outlook(site, earlier, may_revise))
    }
  }

  prove last load_records returned loaded and identical(loaded, records)
  deliveries
}
