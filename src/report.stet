// Tells the user what became of the notices.
import unicode
import ./mailing { Delivery, Outcome }

fn describe(outcome: Outcome) -> Text {
  claim result.starts_with("sent") == (outcome is :sent | :sent_earlier)
  claim result.starts_with("NOT SENT") == (outcome is :not_sent(_))

  match outcome {
    :sent => "sent"
    :sent_earlier => "sent earlier"
    :not_sent(why) => "NOT SENT: {why}"
    :unconfirmed(message_id) => "UNCONFIRMED: message {message_id} may have been sent"
  }
}

pub fn is_complete(deliveries: [Delivery]) -> Bool {
  deliveries.all(delivery => delivery.outcome is :sent | :sent_earlier)
}

pub fn text(deliveries: [Delivery]) -> Text {
  // Each delivery has a row.
  claim deliveries.is_empty() or any unicode.format_table(rows, _) returned laid_out {
    result.starts_with(laid_out)
      and rows.size == deliveries.size + 1
      and every index, delivery in deliveries {
        rows[index + 1] == [delivery.site, delivery.contact.as_str(), describe(delivery.outcome)]
      }
  }

  if deliveries.is_empty() { return "There are no notices to send.\n" }

  var rows: List<List<Text>> = [["Site", "Contact", "Notice"]]
  for delivery in deliveries {
    rows.push([delivery.site, delivery.contact.as_str(), describe(delivery.outcome)])
  }

  // This also makes the relay's own words safe to print.
  var report = unicode.format_table(rows, [])
  if deliveries.any(delivery => delivery.outcome is :not_sent(_)) {
    report.add("\nRun this command again to send what wasn't sent. Nobody gets a second copy.\n")
  }

  if deliveries.any(delivery => delivery.outcome is :unconfirmed(_)) {
    report.add(
      "\nAn unconfirmed message isn't sent again. Look for its id in the relay's log, or ask\n"
    )
    report.add("the site, and then run: holdover settle ID --as arrived|lost --folder DIR\n")
  }

  report
}
