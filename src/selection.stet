// The sites that a command is limited to by --only.
import ./sites { name_key }
import ./standing { Delivery, Standing }

// `names` has each name as it was typed, by `name_key`. With none, every site is selected.
pub type Selection { names: Map<Text, Text> }

pub fn Selection.new(names: [Text]) -> Selection {
  Selection { names: Map.of(names, name => (name_key(name), copy name)) }
}

pub fn Selection.has(self, site: Str) -> Bool { @names.is_empty() or @names.has(name_key(site)) }

pub data NoSuchSite { name: Text }

NoSuchSite is Shown {
  fn text(self) -> Text { "no site is named {@name}" }
}

// A mistyped name mustn't pass for a site that needs no message.
pub fn Selection.check(self, by_site: Map<Text, Standing>) {
  for key, name in @names {
    if not by_site.has(key) { fail NoSuchSite { name } }
  }
}

// The rows for the table of notices.
pub fn Selection.rows(self, deliveries: [Delivery]) -> List<Delivery> {
  deliveries.filter(delivery => @has(delivery.site))
}

// The other rows, where a message is still due or is unconfirmed.
pub fn Selection.left_waiting(self, deliveries: [Delivery]) -> List<Delivery> {
  deliveries.filter(delivery => not @has(delivery.site) and delivery.outcome is not :sent_earlier)
}
