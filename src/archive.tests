test "a contact holds a message that arrived, and otherwise what they held before" (
  told: Told,
  held: Told?,
  arrived: Bool,
) {
  var record = Record { site: "Alder", contacts: Map() }
  record.contacts["ann@alder.test"] = :unconfirmed("1", told, held)
  record.settle("1", arrived)
  kept = if arrived { some(told) } else { held }
  expect record.contacts.get("ann@alder.test") == kept.map(message => Status.sent(message))
}
