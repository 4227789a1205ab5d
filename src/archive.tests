test "a contact holds a message that arrived, and otherwise what they held before" (
  content: Content,
  held: Content?,
  arrived: Bool,
) {
  var record = Record { site: "Alder", contacts: Map() }
  record.contacts["ann@alder.test"] = :unconfirmed("1", content, held)
  record.settle("1", arrived)
  kept = if arrived { some(content) } else { held }
  expect record.contacts.get("ann@alder.test") == kept.map(message => Status.sent(message))
}
