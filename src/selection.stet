// The sites that a command is limited to by --only.
import ./sites { name_key }
import ./standing { Delivery, Standing }

// `names` are as they were typed. With none, every site is selected.
pub type Selection { pub readonly names: List<Text>, keys: Set<Text> }
  claim every name in @names { @keys.has(name_key(name)) }
  claim every key in @keys {
    any name in @names { name_key(name) == key }
  }

pub fn Selection.new(names: [Text]) -> Selection {
  claim result.names == names

  Selection { names, keys: Set.of(names.map(name => name_key(name))) }
}

pub spec fn Selection.covers(self, site: Str) -> Bool {
  @names.is_empty() or any name in @names { name_key(name) == name_key(site) }
}

pub fn Selection.has(self, site: Str) -> Bool {
  claim result == @covers(site)

  @names.is_empty() or @keys.has(name_key(site))
}

pub data NoSuchSite { name: Text }

NoSuchSite is Shown {
  fn text(self) -> Text { "no site is named {@name}" }
}

// A mistyped name mustn't pass for a site that needs no message.
pub fn Selection.check(self, by_site: Map<Text, Standing>) {
  claim succeeds == every name in @names { by_site.has(name_key(name)) }

  for name in @names {
    if not by_site.has(name_key(name)) { fail NoSuchSite { name } }
  }
}

// The rows for the table of notices.
pub fn Selection.rows(self, deliveries: [Delivery]) -> List<Delivery> {
  claim every delivery in result { deliveries.has(delivery) and @covers(delivery.site) }
  claim every delivery in deliveries { not @covers(delivery.site) or result.has(delivery) }
  claim if @names.is_empty() { result == deliveries }

  deliveries.filter(delivery => @has(delivery.site))
}

// The other rows, where a message is still due or is unconfirmed. Those contacts are "waiting".
pub fn Selection.left_waiting(self, deliveries: [Delivery]) -> List<Delivery> {
  deliveries.filter(delivery => not @has(delivery.site) and delivery.outcome is not :sent_earlier)
}
