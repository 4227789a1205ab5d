// Saves a plan, and mails each contact the message that they're due.
import smtp { Address }
import ./archive { Archive, Record, Status, load_records, record_of, save_plan, was_loaded }
import ./changes { PlanChanged, agreeing_is_being_unchanged, check_times_are_kept, is_unchanged_by }
import ./mailer {
  Mailer, ends_in_stalls, is_all_sent, is_none_unsent, is_relay_willing, is_up_to_date,
  outcome_matches_relay, outlook,
}
import ./notice
import ./plan { Plan }
import ./relay { Relay }
import ./selection { NoSuchSite, Selection }
import ./sites { contact_key, name_key }
import ./standing { Delivery, Message, standings }

// What the records said of a contact when the run began.
spec fn status_in(records: Map<Text, Record>, name: Str, contact: Address) -> Status? {
  if records.get(name_key(name)) is some(record) {
    record.contacts.get(contact_key(contact))
  } else {
    none
  }
}

// Whether a contact with this status certainly doesn't hold what the message says.
spec fn is_news(message: Message, status: Status?) -> Bool {
  status is none or (status is some(:sent(held)) and held != message.content())
}

// Whether a row of the whole report is right, by the plan and the contact's status before the run.
// Unlike the mailer's `row_fits_site`, this allows for a site that `only` leaves out.
spec fn row_fits_plan(delivery: Delivery, status: Status?, planned: Plan, only: Selection) -> Bool {
  match delivery.message {
    some(message) => is_news(message, status)
      and if only.covers(delivery.site) {
        outcome_matches_relay(delivery)
      } else {
        delivery.outcome is :due
      }
    none => match status {
      some(:sent(:times(times))) =>
        delivery.outcome is :sent_earlier and planned.gives(delivery.site, times)
      some(:unconfirmed(id, _, _)) => delivery.outcome == :unconfirmed(id)
      else => false
    }
  }
}

// Whether a site with this name is listed, or may have been mailed.
spec fn is_known(name: Str, planned: Plan, records: Map<Text, Record>) -> Bool {
  records.has(name_key(name))
    or any entry in planned.entries { name_key(entry.site.name) == name_key(name) }
}

// Returns what became of the message for each contact of each site that isn't refused. With
// `may_revise`, that's also for anyone else who's due a withdrawal or is unconfirmed. The sites
// that `only` leaves out are returned too, with their messages still :due.
pub fn send_notices(
  planned: Plan,
  sender: Address,
  may_revise: Bool,
  only: Selection,
) -> List<Delivery> {
  // Every message and every record goes through these three, and so is covered by their claims.
  claim never uses Mailer.deliver except [Mailer.notify]
  claim never uses Relay.offer except [Mailer.deliver]
  claim never uses Mailer.transmit except [Mailer.deliver]
  claim never uses Relay.transmit except [Mailer.transmit]
  claim never uses Archive.save_record except [Mailer.transmit]

  // The records are loaded once, by a function whose claims say that it loses none.
  claim never uses Archive.load_records except [load_records]
  claim load_records.calls.size <= 1

  claim before Relay.offer(_) { Archive.save_plan returned :saved }
  claim before Relay.transmit(_) { Archive.save_plan returned :saved }
  claim before Archive.save_plan(text) { text == planned.text() }
  claim if succeeds { Archive.save_plan returned :saved }

  // A message is written from what the plan says of its site, and is only a revision or a
  // withdrawal if those were asked for.
  claim before notice.write(site, message) {
    site.is_in(planned) and (may_revise or message is :first(_))
  }

  // Nobody is mailed about a site that isn't selected, and its record doesn't change.
  claim before Mailer.deliver(_, site, _, _, _) { only.covers(site.name()) }
  claim before notice.write(site, _) { only.covers(site.name()) }

  // A plan is only saved if each name is a site's. No other name is turned down.
  claim before Archive.save_plan(_) {
    last load_records returned records
      and every name in only.names { is_known(name, planned, records) }
  }

  claim if fails NoSuchSite {
    Archive.save_plan never called
      and Mailer.transmit never called
      and last load_records returned records
      and any name in only.names { not is_known(name, planned, records) }
  }

  // Without revising, a plan is only saved if it changes nothing that may have been mailed. No
  // other plan is turned down.
  claim before Archive.save_plan(_) {
    may_revise
      or (last Archive.load_records returned :loaded(records)
        and every record in records { is_unchanged_by(record, planned) })
  }

  claim if fails PlanChanged { record, .. } {
    not may_revise and was_loaded(record) and not is_unchanged_by(record, planned)
  }

  claim if fails PlanChanged { Mailer.transmit never called }

  // A message is only for those who are due it, and goes in their site's record. So it's for nobody
  // who's unconfirmed, or who holds what it says.
  claim before Mailer.deliver(_, site, message, deliveries, record) {
    last load_records returned records
      and name_key(record.site) == name_key(site.name())
      and every delivery in deliveries {
        status = status_in(records, site.name(), delivery.contact)
        delivery.message != message
          or (site.owes(message, delivery.contact, status) and is_news(message, status))
      }
  }

  // In one run, each of a site's messages is written at most once, and is sent just once.
  claim before notice.write(site, message) {
    every notice.write(other, sent) returned _ {
      name_key(other.name()) != name_key(site.name()) or sent != message
    }
  }

  claim before Relay.transmit(_) { notice.write.calls.size == Relay.transmit.calls.size + 1 }

  // A site's saves begin from the record that was loaded, and it has no others in the run.
  claim before Mailer.notify(_, site, earlier, _) {
    last load_records returned records
      and identical(earlier, record_of(site.name(), records))
      and every Mailer.notify(_, other, _, _) returned _ {
        name_key(other.name()) != name_key(site.name())
      }
  }

  // Every contact of every planned site is reported.
  claim if succeeds {
    every entry in planned.entries {
      entry.restoration is none or every contact in entry.site.contacts {
        any delivery in result {
          delivery.site == entry.site.name and delivery.contact == contact
        }
      }
    }
  }

  // Nobody is reported as mailed, or perhaps mailed, unless this run did it or their site's record
  // says so. Nobody who may have their message is reported as not sent.
  claim if succeeds {
    last load_records returned records and every delivery in result {
      row_fits_plan(delivery, status_in(records, delivery.site, delivery.contact), planned, only)
    }
  }

  // If all of them are reported as sent, nobody is left with times that the plan doesn't give, and
  // no planned site's contact is left without the ones that it does.
  claim if succeeds and is_all_sent(result) {
    last load_records returned records
      and last standings(planned, given) returned by_site
      and identical(given, records)
      and every _, site in by_site { is_up_to_date(site, record_of(site.name(), records)) }
  }

  // Nobody at a selected site is left unsent unless the relay refuses something or fails.
  claim if succeeds and is_relay_willing() { is_none_unsent(result) }

  // No site is tried after three stalls in a row.
  claim before Relay.offer(_) { not ends_in_stalls(3) }

  records = load_records()
  by_site = standings(planned, records)
  only.check(by_site)
  prove every key, record in records {
    by_site[key].agrees_with(record) == is_unchanged_by(record, planned)
  } by {
    agreeing_is_being_unchanged(by_site[key], record, planned)
  }

  if not may_revise { check_times_are_kept(by_site, records) }
  save_plan(planned.text())

  var mailer = Mailer.new(sender), deliveries = List<Delivery>()
  for _, site in by_site {
    invariant mailer.stall is none
    invariant notice.write.calls.size == Relay.transmit.calls.size
    invariant every notice.write(written) returned _ { not _rest.has(name_key(written.name())) }
    invariant every Mailer.notify(_, done, _, _) returned _ { not _rest.has(name_key(done.name())) }
    invariant every Mailer.transmit(_, mailed, _, _, _) returned _ {
      not _rest.has(name_key(mailed.name()))
    }

    invariant every delivery in deliveries { not _rest.has(name_key(delivery.site)) }
    invariant every key, done in by_site {
      _rest.has(key) or every contact in done.contacts() {
        any delivery in deliveries { delivery.site == done.name() and delivery.contact == contact }
      }
    }

    invariant every delivery in deliveries {
      row_fits_plan(delivery, status_in(records, delivery.site, delivery.contact), planned, only)
    }

    invariant if is_all_sent(deliveries) {
      every key, done in by_site {
        _rest.has(key) or is_up_to_date(done, record_of(done.name(), records))
      }
    }

    invariant if mailer.relay_failure is none { not ends_in_stalls(mailer.stalls_in_a_row + 1) }
    invariant if is_relay_willing() { mailer.relay_failure is none and is_none_unsent(deliveries) }

    earlier = record_of(site.name(), records)
    prove site.is_in(planned)
    prove site.contacts().all_distinct(contact => contact_key(contact))
    prove name_key(earlier.site) == name_key(site.name())

    // This site hasn't come up before, so its messages can't make an earlier report untrue.
    prove every delivery in deliveries { delivery.site != site.name() }
    prove every Mailer.transmit(_, mailed, _, _, _) returned _ { mailed.name() != site.name() }
    if only.has(site.name()) {
      deliveries.append(mailer.notify(site, earlier, may_revise))
    } else {
      deliveries.append(outlook(site, earlier, may_revise))
    }
  }

  prove last load_records returned loaded and identical(loaded, records)
  deliveries
}
