// Works out who is due a message, for `plan --folder`.
import ./archive { load_records, record_of }
import ./plan { Plan }
import ./selection { Selection }
import ./standing { Delivery, standings }

// Returns the messages that are due, with the rest of the report, and sends nothing.
pub fn deliveries(planned: Plan, only: Selection) -> List<Delivery> {
  claim if succeeds {
    every delivery in result { only.covers(delivery.site) }
  }

  records = load_records()
  by_site = standings(planned, records)
  only.check(by_site)

  var rows = List<Delivery>()
  for _, site in by_site {
    rows.append(site.deliveries(record_of(site.name(), records)))
  }

  only.rows(rows)
}
