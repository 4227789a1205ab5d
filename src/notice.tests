import ./plan { Plan }
import ./samples { alder, cedar, site_list }
import ./sites

const id = "00000000-0000-4000-8000-000000000001"

fn message_for(row: Str) -> Text {
  entry = copy Plan.new(sites.read(site_list([row])), 86_400).entries[0]
  restoration = entry.restoration else panic("the site is planned")
  sender = Address.parse("timing@net.test") else panic("that's an address")
  write(entry.site, restoration, sender, Moment.epoch(), id).replace("\r\n", "\n")
}

test "a notice gives the time, and the figures that it rests on" {
  message = message_for(alder)
  expect message.contains("\nTo: ann@alder.test,\n al@alder.test\n")
  expect message.contains("\nSubject: Alder: restore the GNSS antenna by 2027-03-02T08:20:00Z\n")
  expect message.contains("\nMessage-ID: <{id}@net.test>\n")
  expect message.cut_text("\n\n").1 == """
    The GNSS antenna at Alder is going down for maintenance.

      Outage starts:  2027-03-02T08:00:00Z
      Restore by:     2027-03-02T08:20:00Z
      Time allowed:   1200 s

    One second later, the predicted time error is over the limit.

    Times are in UTC. The prediction holds only for these figures:

      Allowed error:  1000 ns
      Offset:         400 ns
      Rate:           0.3 ppb
      Aging:          0 ppb a day
      Sensitivity:    0.05 ppb a degree C
      Temperature:    within 4 C of where it starts

    """
}

test "a capped notice says so" {
  message = message_for(cedar)
  expect message.contains("Restore by:     2027-03-03T10:00:00Z")
  expect message.contains("This is the plan's horizon.") and not message.contains("over the limit")
}

test "any name that the list accepts can be mailed, in ASCII" (name: Text) {
  row = alder.replace("Alder", "\"Ø{name.replace("\"", "\"\"")}\"")
  _ = sites.read(site_list([row])) catch _ { return }
  expect message_for(row).is_ascii()
}
