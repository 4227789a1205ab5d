// Sends one site's messages through the relay, and keeps the site's record in step with them.
import smtp { Address }
import uuid
import ./archive { Archive, Record, save_record }
import ./notice
import ./relay { Relay }
import ./sites { contact_key }
import ./standing { Delivery, Message, Outcome, Standing }

const no_answer = "no answer came in time"

// What the relay said to one message's envelope. `refusals` has the reasons, by `contact_key`.
data Answer { accepted: List<Address>, refusals: Map<Text, Text> }

// `relay_failure` is set once the relay is out of service. The other sites aren't tried after that,
// since each could take minutes, count as another failed sign-in, or be left in doubt.
// `stall` is set if the current site has stalled, and its other messages aren't tried either.
pub type Mailer {
  sender: Address,
  pub readonly relay_failure: Text? = none,
  pub readonly stall: Text? = none,
  pub readonly stalls_in_a_row: Size = 0,
}
  claim @stalls_in_a_row < 3 or @relay_failure is not none

pub fn Mailer.new(sender: Address) -> Mailer { Mailer { sender } }

// One slow address mustn't hold up the later sites in every run, so it takes three stalls to give
// up on the relay.
fn Mailer.finish_site(edit self) {
  claim @stall is none
    and @stalls_in_a_row == if old @stall is none { 0 } else { old @stalls_in_a_row + 1 }
  claim (@relay_failure is none) == (old @relay_failure is none and @stalls_in_a_row < 3)

  @stalls_in_a_row = if @stall.take() is none { 0 } else { @stalls_in_a_row + 1 }
  if @stalls_in_a_row >= 3 { @relay_failure = "the relay stalled on three sites in a row" }
}

fn refuse_all(to: [Address], why: Str) -> Answer {
  Answer { accepted: [], refusals: Map.of(to, contact => (contact_key(contact), Text(why))) }
}

// Whether the relay has taken every contact and every message that it was given.
pub spec fn is_relay_willing() -> Bool {
  every Relay.offer(_) returned answer { answer is :ready(rejections) and rejections.is_empty() }
    and every Relay.transmit(_) returned answer { answer is :accepted }
}

// Whether each of the latest `count` envelopes was a stall.
pub spec fn ends_in_stalls(count: Int) -> Bool {
  calls = Relay.offer.calls
  calls.size >= count and every index in calls.size - count..calls.size {
    calls[index].result is :stalled(_, _) | :cut_short(:stalled(_, _))
  }
}

// Whether these are just the contacts whom the relay has agreed to take the next message for.
spec fn is_envelope(accepted: [Address]) -> Bool {
  last Relay.offer(to) returned :ready(rejections)
    and every contact in accepted { to.has(contact) }
    and every index, contact in to {
      accepted.has(contact) == every rejection in rejections { rejection.index != index }
    }
}

fn Mailer.offer(edit self, to: [Address]) -> Answer {
  proved require to.all_distinct(contact => contact_key(contact))
  claim result.accepted.is_empty() or is_envelope(result.accepted)
  claim every contact in result.accepted { to.has(contact) }
  claim every contact in to {
    result.accepted.has(contact) != result.refusals.has(contact_key(contact))
  }

  // Nothing is tried once the relay has failed or the site has stalled, and just a stall is noted
  // as one.
  claim Relay.offer.calls.size <= 1
  claim before Relay.offer(_) { old @relay_failure is none and old @stall is none }
  claim (@stall is not none) == (old @stall is not none or ends_in_stalls(1))
  claim Relay.offer.calls.size
    == if old @relay_failure is none and old @stall is none { 1 } else { 0 }
  claim @stalls_in_a_row == old @stalls_in_a_row
    and (old @relay_failure is none or @relay_failure is not none)

  claim if old @relay_failure is none and old @stall is none and is_relay_willing() {
    @relay_failure is none and @stall is none and result.refusals.is_empty()
  }

  if (@relay_failure else @stall) is some(why) { return refuse_all(to, why) }

  reply = Relay.offer(to)
  if reply is :stalled(why, _) | :cut_short(:stalled(why, _)) { @stall = why }
  why: Text = match reply {
    :ready(rejections) => {
      var refusals = Map<Text, Text>()
      for at, rejection in rejections {
        invariant every index, contact in to {
          refusals.has(contact_key(contact)) == any done in rejections[..at] { done.index == index }
        }

        refusals[contact_key(to[rejection.index])] = rejection.why
      }

      return Answer {
        accepted: to.filter(contact => not refusals.has(contact_key(contact))),
        refusals,
      }
    }
    :refused(why, rejections)
        | :stalled(why, rejections)
        | :cut_short(:refused(why, rejections) | :stalled(why, rejections)) => {
      var answer = refuse_all(to, why)
      for rejection in rejections {
        answer.refusals[contact_key(to[rejection.index])] = rejection.why
      }

      return answer
    }
    :unavailable(why) => why
    :timed_out | :canceled | :malformed | :cut_short(_) => no_answer
  }

  @relay_failure = why
  refuse_all(to, why)
}

// Whether the record says that the contact has either this message or what it replaces.
spec fn is_in_doubt(record: Record, contact: Address, message: Message) -> Bool {
  record.contacts.get(contact_key(contact)) is some(:unconfirmed(_, content, held))
    and content == message.content()
    and held == message.replaces()
}

// The contacts go on record before the message leaves, so that a crash at any point can't make a
// later run send it again. `record` is left as it was last saved.
pub fn Mailer.transmit(
  edit self,
  site: Standing,
  message: Message,
  to: [Address],
  edit record: Record,
) -> Outcome {
  claim before Relay.transmit(_) {
    last Archive.save_record(saved) returned :saved
      and every contact in to { is_in_doubt(saved, contact, message) }
  }

  // They go back to what they held only if the relay refuses the message, and are :sent only if it
  // accepts it.
  claim before Archive.save_record(saved) {
    if Relay.transmit returned :refused(_) {
      saved.contacts == (old record).contacts
    } else if Relay.transmit returned :accepted {
      every contact in to {
        saved.contacts.get(contact_key(contact)) == :sent(message.content())
      }
    } else {
      every contact in to { is_in_doubt(saved, contact, message) }
    }
  }

  // Nobody else's status changes.
  claim before Archive.save_record(saved) {
    saved.site == (old record).site and every key: Text {
      to.any(contact => contact_key(contact) == key)
        or saved.contacts.get(key) == (old record).contacts.get(key)
    }
  }

  claim before Relay.transmit(text) {
    last notice.write(site, message) returned written and written == text
  }

  claim if succeeds {
    @stall == old @stall
      and @stalls_in_a_row == old @stalls_in_a_row
      and record.site == (old record).site
      and (@relay_failure == old @relay_failure
        or (@relay_failure is not none and not Relay.transmit returned :accepted))
  }

  claim if succeeds {
    last Archive.save_record(saved) returned :saved and identical(saved, record) and match result {
      :sent => Relay.transmit returned :accepted and every contact in to {
        record.contacts.get(contact_key(contact)) == :sent(message.content())
      }
      :not_sent(_) => Relay.transmit returned :refused(_) and identical(record, old record)
      :unconfirmed(id) => every contact in to {
        record.contacts.get(contact_key(contact))
          == :unconfirmed(id, message.content(), message.replaces())
      }
      :due | :sent_earlier => false
    }
  }

  id = "{uuid.v4(Random.bytes(16))}"
  text = notice.write(site, message, to, @sender, Clock.now(), id)
  in_doubt = record.with_status(to, :unconfirmed(id, message.content(), message.replaces()))
  save_record(in_doubt)

  outcome: Outcome = match Relay.transmit(text) {
    :accepted => :sent
    :refused(why) => :not_sent(why)
    :unanswered | :timed_out | :canceled | :malformed | :cut_short(_) => {
      @relay_failure = "the relay didn't answer the message for {site.name()}"
      record = in_doubt
      return :unconfirmed(id)
    }
  }

  if outcome is :sent { record = record.with_status(to, :sent(message.content())) }
  save_record(record)
  outcome
}

spec fn is_due(contact: Address, message: Message, deliveries: [Delivery]) -> Bool {
  any delivery in deliveries { delivery.contact == contact and delivery.message == message }
}

// Whether this run gave the relay the delivery's message for its contact, with its outcome.
spec fn was_transmitted(delivery: Delivery) -> Bool {
  any Mailer.transmit(_, site, message, to, _) returned outcome {
    site.name() == delivery.site
      and delivery.message == message
      and to.has(delivery.contact)
      and outcome == delivery.outcome
  }
}

// Whether the relay refused every message that this run gave it for the delivery's site and
// contact.
spec fn was_never_taken(delivery: Delivery) -> Bool {
  every Mailer.transmit(_, site, _, to, _) returned outcome {
    site.name() != delivery.site or not to.has(delivery.contact) or outcome is :not_sent(_)
  }
}

// Whether the outcome is what the relay made of the delivery's message in this run. This doesn't
// ask whether that was the right message, which `row_fits_site` adds.
pub spec fn outcome_matches_relay(delivery: Delivery) -> Bool {
  match delivery.outcome {
    :sent | :unconfirmed(_) => was_transmitted(delivery)
    :not_sent(_) => was_never_taken(delivery)
    :due | :sent_earlier => false
  }
}

// Whether this is the record that was saved last, or else the earlier one if none has been saved.
spec fn is_latest(record: Record, earlier: Record) -> Bool {
  (Archive.save_record never called and identical(record, earlier))
    or (last Archive.save_record(saved) returned :saved and identical(saved, record))
}

pub spec fn is_none_unsent(deliveries: [Delivery]) -> Bool {
  every delivery in deliveries { delivery.outcome is not :not_sent(_) }
}

// Sends one message to everyone who's due it, and fills in what became of their copies.
pub fn Mailer.deliver(
  edit self,
  site: Standing,
  message: Message,
  edit deliveries: List<Delivery>,
  edit record: Record,
) {
  proved require deliveries.all_distinct(delivery => contact_key(delivery.contact))
  proved require every delivery in deliveries { delivery.site == site.name() }

  // The relay is tried at most once, and not after it has failed or the site has stalled.
  claim before Relay.offer(_) {
    old @relay_failure is none and old @stall is none and Relay.offer.calls.size == 0
  }

  // Only those who are due the message are named to the relay.
  claim before Relay.offer(to) {
    every contact in to { is_due(contact, message, old deliveries) }
  }

  // The message follows an envelope whose contacts have been put on record.
  claim before Relay.transmit(text) {
    last notice.write(site, message) returned written
      and written == text
      and last Relay.offer(to) returned :ready(rejections)
      and last Archive.save_record(saved) returned :saved
      and saved.site == (old record).site
      and to.all_distinct(contact => contact_key(contact))
      and every index, contact in to {
        is_due(contact, message, old deliveries)
          and (is_in_doubt(saved, contact, message)
            or any rejection in rejections { rejection.index == index })
      }
  }

  claim before Relay.transmit(_) { notice.write.calls.size == Relay.transmit.calls.size + 1 }
  claim if succeeds { notice.write.calls.size == Relay.transmit.calls.size }
  claim before Mailer.transmit(_, _, _, _, given) {
    identical(given, old record) and Archive.save_record never called
  }

  claim if succeeds { is_latest(record, old record) }
  claim before Mailer.transmit(_, _, _, to, _) { is_envelope(to) }
  claim every notice.write(written_for, written) returned _ {
    written_for == site and written == message
  }

  claim every Mailer.transmit(_, mailed, sent, to, _) returned _ {
    mailed == site
      and sent == message
      and every contact in to { is_due(contact, message, old deliveries) }
  }

  claim if succeeds {
    deliveries.size == old deliveries.size and every index, delivery in deliveries {
      if (old deliveries)[index].message == message {
        delivery == Delivery { ..(old deliveries)[index], outcome: delivery.outcome }
          and outcome_matches_relay(delivery)
      } else {
        delivery == (old deliveries)[index]
      }
    }
  }

  claim if succeeds and old @relay_failure is none and old @stall is none and is_relay_willing() {
    @relay_failure is none
      and @stall is none
      and (is_none_unsent(deliveries) or not is_none_unsent(old deliveries))
  }

  claim if succeeds {
    record.site == (old record).site
      and @stalls_in_a_row == old @stalls_in_a_row
      and (old @relay_failure is none or @relay_failure is not none)
      and (@stall is not none) == (old @stall is not none or ends_in_stalls(1))
      and Relay.offer.calls.size
        == if old @relay_failure is none and old @stall is none { 1 } else { 0 }
  }

  due = deliveries.filter(delivery => delivery.message == message)
  prove due.all_distinct(delivery => contact_key(delivery.contact))
  answer = @offer(due.map(delivery => delivery.contact))
  transmitted: Outcome? = if answer.accepted.is_empty() {
    none
  } else {
    @transmit(site, message, answer.accepted, edit record)
  }

  for edit delivery in deliveries {
    if delivery.message != message { continue }
    delivery.outcome = match answer.refusals.get(contact_key(delivery.contact)) {
      some(why) => :not_sent(why)
      none => transmitted else panic("a contact who isn't refused is accepted")
    }
  }
}

// Whether the relay accepted a message about the site for the contact who has this key.
spec fn was_mailed(name: Str, key: Str) -> Bool {
  any Mailer.transmit(_, site, _, to, _) returned :sent {
    site.name() == name and any contact in to { contact_key(contact) == key }
  }
}

// Whether this run has mailed everyone who may have held other times than the site's, and each of
// its contacts who didn't hold the site's.
pub spec fn is_up_to_date(site: Standing, earlier: Record) -> Bool {
  every key, status in earlier.contacts {
    status.other_times(site.times()) is none or was_mailed(site.name(), key)
  }
    and every contact in site.contacts() {
      (earlier.contacts.get(contact_key(contact)) is some(:sent(:times(times)))
          and site.times() == times)
        or was_mailed(site.name(), contact_key(contact))
    }
}

pub spec fn is_all_sent(deliveries: [Delivery]) -> Bool {
  every delivery in deliveries { delivery.outcome is :sent | :sent_earlier }
}

// Whether a row of one site's report is right, by that site's standing and its earlier record. The
// contact was due just that message or none, and any message has the outcome that the relay gave.
spec fn row_fits_site(delivery: Delivery, site: Standing, earlier: Record) -> Bool {
  if delivery.message is none {
    site.explains(delivery, earlier)
  } else {
    site.explains(Delivery { ..delivery, outcome: :due }, earlier)
      and outcome_matches_relay(delivery)
  }
}

// Returns a site's part of the report, as it stands before anything is sent.
pub fn outlook(site: Standing, earlier: Record, may_revise: Bool) -> List<Delivery> {
  proved require site.contacts().all_distinct(contact => contact_key(contact))
  proved require may_revise or site.agrees_with(earlier)
  claim every delivery in result { site.explains(delivery, earlier) }
  claim result.all_distinct(delivery => contact_key(delivery.contact))
  claim every contact in site.contacts() {
    any delivery in result { delivery.contact == contact }
  }

  claim every key, status in earlier.contacts {
    status.other_times(site.times()) is none
      or any delivery in result { contact_key(delivery.contact) == key }
  }

  claim every delivery in result { may_revise or delivery.message is none | some(:first(_)) }
  claim if is_all_sent(result) { is_up_to_date(site, earlier) }

  var deliveries = site.deliveries(earlier)
  if not may_revise { deliveries.retain(delivery => delivery.is_listed) }
  deliveries
}

// Sends each of the messages that a site's contacts are due.
pub fn Mailer.notify(
  edit self,
  site: Standing,
  earlier: Record,
  may_revise: Bool,
) -> List<Delivery> {
  proved require site.contacts().all_distinct(contact => contact_key(contact))
  proved require may_revise or site.agrees_with(earlier)
  proved require @stall is none

  claim before notice.write(written_for, message) {
    written_for == site
      and (may_revise or message is :first(_))
      and every notice.write(_, sent) returned _ { sent != message }
  }

  claim before Mailer.deliver(_, mailed, message, deliveries, record) {
    mailed == site and record.site == earlier.site and every delivery in deliveries {
      delivery.message != message
        or site.owes(message, delivery.contact, earlier.contacts.get(contact_key(delivery.contact)))
    }
  }

  // Each message's record is made from the one before it, so that none undoes another.
  claim before Mailer.transmit(_, _, _, _, record) { is_latest(record, earlier) }

  claim before Relay.transmit(_) { notice.write.calls.size == Relay.transmit.calls.size + 1 }
  claim if succeeds { notice.write.calls.size == Relay.transmit.calls.size }
  claim every notice.write(written_for) returned _ { written_for == site }
  claim every Mailer.transmit(_, mailed, _, _, _) returned _ { mailed == site }
  claim if succeeds {
    every contact in site.contacts() {
      any delivery in result { delivery.contact == contact }
    }
  }

  claim if succeeds {
    every delivery in result { row_fits_site(delivery, site, earlier) }
  }

  claim if succeeds and is_all_sent(result) { is_up_to_date(site, earlier) }
  claim if succeeds and old @relay_failure is none and is_relay_willing() {
    @relay_failure is none and is_none_unsent(result)
  }

  // A site that stalls is given up, and counts once, however its earlier messages went.
  claim before Relay.offer(_) { old @relay_failure is none and not ends_in_stalls(1) }
  claim if succeeds {
    @stall is none
      and not ends_in_stalls(2)
      and (old @relay_failure is none or @relay_failure is not none)
      and (old @relay_failure is not none
        or @stalls_in_a_row
          == if ends_in_stalls(1) {
            old @stalls_in_a_row + 1
          } else if Relay.offer.calls.size > 0 {
            0
          } else {
            old @stalls_in_a_row
          })
  }

  var deliveries = outlook(site, earlier, may_revise), record = copy earlier
  spec due = deliveries
  messages = Set.of(deliveries.filter_map(delivery => delivery.message))
  prove every delivery in due {
    if delivery.message is some(message) { messages.has(message) }
  }

  prove every message in messages {
    any delivery in due { delivery.message == message }
  }

  for message in messages {
    invariant deliveries.size == due.size and every index, delivery in deliveries {
      delivery == Delivery { ..due[index], outcome: delivery.outcome }
    }

    invariant every index, delivery in deliveries {
      if delivery.message is some(sent) and not _rest.has(sent) {
        outcome_matches_relay(delivery)
      } else {
        delivery.outcome == due[index].outcome
      }
    }

    invariant record.site == earlier.site and is_latest(record, earlier)
    invariant notice.write.calls.size == Relay.transmit.calls.size
    invariant every notice.write(written_for, sent) returned _ {
      written_for == site and not _rest.has(sent)
    }

    invariant every Mailer.transmit(_, mailed, _, _, _) returned _ { mailed == site }
    invariant every Mailer.transmit(_, _, sent, to, _) returned _ {
      not _rest.has(sent) and every contact in to { is_due(contact, sent, due) }
    }

    invariant if old @relay_failure is none and is_relay_willing() {
      @relay_failure is none and @stall is none and is_none_unsent(deliveries)
    }

    invariant @stalls_in_a_row == old @stalls_in_a_row
      and (old @relay_failure is none or @relay_failure is not none)
    invariant (@stall is not none) == ends_in_stalls(1) and not ends_in_stalls(2)
    invariant Relay.offer.calls.size == 0 or not messages.is_empty()
    invariant every sent in messages {
      old @relay_failure is not none or _rest.has(sent) or Relay.offer.calls.size > 0
    }

    invariant old @relay_failure is not none or @relay_failure is none or Relay.offer.calls.size > 0

    // Each contact is due just one message, so no other can make their outcome untrue.
    prove every delivery in deliveries {
      is_due(delivery.contact, message, deliveries) == (delivery.message == message)
    }

    prove every Mailer.transmit(_, _, _, to, _) returned _ {
      every delivery in deliveries { delivery.message != message or not to.has(delivery.contact) }
    }

    prove old @relay_failure is not none
      or Relay.offer.calls.size > 0
      or (@relay_failure is none and @stall is none)
    @deliver(site, message, edit deliveries, edit record)
    prove old @relay_failure is not none or Relay.offer.calls.size > 0
  }

  prove every delivery in deliveries { row_fits_site(delivery, site, earlier) }
  prove every delivery in deliveries {
    delivery.outcome is not :sent or was_mailed(site.name(), contact_key(delivery.contact))
  }

  prove every contact in site.contacts() {
    any delivery in deliveries { delivery.contact == contact }
  }

  prove every key, status in earlier.contacts {
    status.other_times(site.times()) is none
      or any delivery in deliveries { contact_key(delivery.contact) == key }
  }

  if not messages.is_empty() { @finish_site() }
  deliveries
}
