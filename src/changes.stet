// Turns down a list that changes what was mailed, which only `send --revise` may do.
import ./archive { Record, Status }
import ./plan { Plan, Times, utc }
import ./sites { contact_key, name_key }
import ./standing { Standing, standing_of }

// The plan doesn't agree with this record. `given` has the times that it gives the site.
pub data PlanChanged { record: Record, given: Times? }

// Whether the plan gives the site all the times that a contact with this status may hold.
spec fn is_current(status: Status, name: Str, planned: Plan) -> Bool {
  every times: Times { not status.may_hold(times) or planned.gives(name, times) }
}

// Whether a listed contact of a planned site holds a withdrawal, by that site's record.
spec fn has_withdrawn_contact(record: Record, planned: Plan) -> Bool {
  any entry in planned.entries {
    entry.restoration is not none
      and name_key(entry.site.name) == name_key(record.site)
      and any contact in entry.site.contacts {
        record.contacts.get(contact_key(contact)) == :sent(:withdrawal)
      }
  }
}

// Whether the plan keeps all that the record's contacts may have been mailed.
pub spec fn is_unchanged_by(record: Record, planned: Plan) -> Bool {
  not has_withdrawn_contact(record, planned)
    and every _, status in record.contacts { is_current(status, record.site, planned) }
}

pub proof fn agreeing_is_being_unchanged(site: Standing, record: Record, planned: Plan) {
  require site.is_in(planned), name_key(site.name()) == name_key(record.site)
  claim site.agrees_with(record) == is_unchanged_by(record, planned)

  prove every entry in planned.entries {
    name_key(entry.site.name) != name_key(record.site) or site == standing_of(entry)
  }

  prove has_withdrawn_contact(record, planned) == any contact in site.contacts() {
    record.contacts.get(contact_key(contact)) == :sent(:withdrawal)
  }

  prove every _, status in record.contacts {
    is_current(status, record.site, planned) == (status.other_times(site.times()) is none)
  }
}

// Without revising, a list can be corrected and sent again as long as all that was mailed stands.
pub fn check_times_are_kept(by_site: Map<Text, Standing>, records: Map<Text, Record>) {
  proved require every key, _ in records { by_site.has(key) }
  claim succeeds == every key, record in records { by_site[key].agrees_with(record) }
  claim if fails changed {
    any key, record in records {
      identical(record, changed.record) and not by_site[key].agrees_with(record)
    }
  }

  for key, record in records {
    site = by_site[key]
    if not site.agrees_with(record) { fail PlanChanged { record, given: site.times() } }
  }
}

fn describe_outage(times: Times) -> Text {
  "an outage from {utc(times.outage_start)} to {utc(times.restore_by)}, "
    + "which this plan doesn't show"
}

// Says which mail is in the way, and what to do about it.
pub fn PlanChanged.describe(self) -> Text {
  site = @record.site
  var doubt: Text? = none, ids = List<Text>()
  for _, status in @record.contacts {
    times = status.other_times(@given) else continue
    outage = describe_outage(times)
    :unconfirmed(id, content, _) =
      status else return "{site} was mailed {outage}. To revise or withdraw it, use --revise"

    how = if content == :times(times) { "may have been mailed" } else { "may still hold" }
    doubt = "{how} {outage}"
    ids.push_unique(id)
  }

  if doubt is some(why) { return "{site} {why}. First settle {ids.join(" and ")}" }
  "{site} was mailed a withdrawal, and this plan gives it a time. To send that, use --revise"
}
