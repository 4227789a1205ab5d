// Tells the user what became of the notices.
import unicode
import ./sites { contact_key, name_key }
import ./standing { Delivery, Message, Outcome }

fn describe(outcome: Outcome) -> Text {
  claim result.starts_with("sent") == (outcome is :sent | :sent_earlier)
  claim result.starts_with("NOT SENT") == (outcome is :not_sent(_))

  match outcome {
    :due => "due"
    :sent => "sent"
    :sent_earlier => "sent earlier"
    :not_sent(why) => "NOT SENT: {why}"
    :unconfirmed(message_id) => "UNCONFIRMED: message {message_id} may have been sent"
  }
}

pub fn is_complete(deliveries: [Delivery]) -> Bool {
  deliveries.all(delivery => delivery.outcome is :sent | :sent_earlier)
}

table kind_of(message: Message?) -> Str {
  some(:first(_))       => "first"
  some(:revision(_, _)) => "revision"
  some(:withdrawal(_))  => "withdrawal"
  none                  => "-"
}

fn row(delivery: Delivery, shows_messages: Bool) -> List<Text> {
  claim result.size == (if shows_messages { 4 } else { 3 })
    and result[0] == delivery.site
    and result[1]
      == (if delivery.is_listed {
        Text(delivery.contact.as_str())
      } else {
        contact_key(delivery.contact)
      })
    and (not shows_messages or result[2] == kind_of(delivery.message))
    and result.last() == describe(delivery.outcome)

  contact = delivery.contact
  address = if delivery.is_listed { Text(contact.as_str()) } else { contact_key(contact) }
  if shows_messages {
    [delivery.site, address, kind_of(delivery.message), describe(delivery.outcome)]
  } else {
    [delivery.site, address, describe(delivery.outcome)]
  }
}

// The listed contacts keep their order, and everyone else comes after them.
fn in_order(deliveries: [Delivery]) -> List<Delivery> {
  claim result.size == deliveries.size and every delivery in deliveries { result.has(delivery) }
  claim if deliveries.all(delivery => delivery.is_listed) { result == deliveries }

  others = deliveries.filter(delivery => not delivery.is_listed)
  deliveries.filter(delivery => delivery.is_listed)
    + others.sorted_by(delivery => (name_key(delivery.site), contact_key(delivery.contact)))
}

// The report without its advice.
pub fn listing(deliveries: [Delivery], shows_messages: Bool) -> Text {
  // Each delivery has a row.
  claim deliveries.is_empty() or any unicode.format_table(rows, _) returned laid_out {
    result == laid_out
      and rows.size == deliveries.size + 1
      and every index, delivery in in_order(deliveries) {
        rows[index + 1] == row(delivery, shows_messages)
      }
  }

  if deliveries.is_empty() { return "There are no notices to send.\n" }

  var rows: List<List<Text>> = if shows_messages {
    [["Site", "Contact", "Message", "Notice"]]
  } else {
    [["Site", "Contact", "Notice"]]
  }

  for delivery in in_order(deliveries) { rows.push(row(delivery, shows_messages)) }

  // This also makes the relay's own words safe to print.
  unicode.format_table(rows, [])
}

pub fn text(deliveries: [Delivery], shows_messages: Bool) -> Text {
  claim last listing(given, shows_messages) returned listed
    and given == deliveries
    and result.starts_with(listed)

  var report = listing(deliveries, shows_messages)
  if deliveries.any(delivery => delivery.outcome is :not_sent(_)) {
    report.add("\nRun this command again to send what wasn't sent. Nobody gets a second copy.\n")
  }

  if deliveries.any(delivery => delivery.outcome is :unconfirmed(_)) {
    report.add(
      "\nAn unconfirmed message isn't sent again. Look for its id in the relay's log, or ask\n"
    )
    report.add("the site, and then run: holdover settle ID --as arrived|lost --folder DIR\n")
  }

  report
}

// Names the contacts whom --only has left waiting, with a line for each site.
pub fn reminder(waiting: [Delivery]) -> Text {
  var lines: List<Text> = ["these sites weren't named, and their contacts are still waiting:"]
  for site in waiting.chunks_by(delivery => delivery.site) {
    lines.push("  {site[0].site}: {site.map(delivery => contact_key(delivery.contact)).join(", ")}")
  }

  lines.join("\n")
}
