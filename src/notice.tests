import ./plan { Plan, times_of }
import ./test_helpers/samples { address, alder, cedar, site_list }
import ./sites

const id = "00000000-0000-4000-8000-000000000001"

fn planned(row: Str) -> (Standing, Times) {
  entry = copy Plan.new(sites.read(site_list([row])), 86_400).entries[0]
  restoration = entry.restoration else panic("the site is planned")
  (:planned(entry.site, restoration), times_of(entry.site, restoration))
}

fn to_ann(standing: Standing, message: Message) -> Text {
  to = [address("ann@alder.test")]
  write(standing, message, to, address("timing@net.test"), Moment.epoch(), id).replace("\r\n", "\n")
}

fn message_for(row: Str) -> Text {
  (standing, times) = planned(row)
  to_ann(standing, :first(times))
}

fn text_of(message: Str) -> Str { message.cut_text("\n\n").1 else panic("it has a text") }

test "a notice gives the time, and the figures that it rests on" {
  message = message_for(alder)
  expect message.contains("\nTo: ann@alder.test,\n al@alder.test\n")
  expect message.contains("\nSubject: Alder: restore the GNSS antenna by 2027-03-02T08:20:00Z\n")
  expect message.contains("\nMessage-ID: <{id}@net.test>\n")
  expect message.cut_text("\n\n").1 == """
    The GNSS antenna at Alder is going down for maintenance.

      Outage starts:  2027-03-02T08:00:00Z
      Restore by:     2027-03-02T08:20:00Z
      Time allowed:   1200 s

    One second later, the predicted time error is over the limit.

    Times are in UTC. The prediction holds only for these figures:

      Allowed error:  1000 ns
      Offset:         400 ns
      Rate:           0.3 ppb
      Aging:          0 ppb a day
      Sensitivity:    0.05 ppb a degree C
      Temperature:    within 4 C of where it starts

    """
}

test "a capped notice says so" {
  message = message_for(cedar)
  expect message.contains("Restore by:     2027-03-03T10:00:00Z")
  expect message.contains("This is the plan's horizon.") and not message.contains("over the limit")
}

test "any name that the list accepts can be mailed, in ASCII" (name: Text) {
  row = alder.replace("Alder", "\"Ø{name.replace("\"", "\"\"")}\"")
  _ = sites.read(site_list([row])) catch _ { return }
  expect message_for(row).is_ascii()
}

const earlier = Times { outage_start: 1_803_974_400, restore_by: 1_803_994_981 }

test "a revision has all that a notice has, and says what it replaces" {
  (replaces, ending): (Content, Str) = each(
    (
      :times(earlier),
      """
        This replaces the times that you were sent earlier:

          Old start:      2027-03-02T08:00:00Z
          Old deadline:   2027-03-02T13:43:01Z

        """,
    ),
    (:withdrawal, "This replaces the withdrawal that you were sent earlier.\n"),
  )
  (standing, times) = planned(alder)
  message = to_ann(standing, :revision(times, replaces))
  expect message.contains("\nTo: ann@alder.test\n")
  expect message.contains(
    "\nSubject: Alder: REVISED: restore the GNSS antenna by 2027-03-02T08:20:00Z\n"
  )
  expect text_of(message) == "{text_of(message_for(alder))}\n{ending}"
}

test "a withdrawal names the old times, gives no new ones, and says why" {
  (standing, why): (Standing, Str) = each(
    (:refused("Alder"), "The site is refused: its clock is over its limit when the outage begins."),
    (:unlisted("Alder"), "The site is no longer listed in the plan."),
    (planned(alder).0, "The site's times have changed, and you are no longer its contact."),
  )
  message = to_ann(standing, :withdrawal(earlier))
  expect message.contains("\nTo: ann@alder.test\n")
  expect message.contains("\nSubject: Alder: WITHDRAWN: do not rely on your restoration time\n")
  expect text_of(message) == """
    Do not rely on the times that you were sent for the GNSS antenna at Alder.
    These times, in UTC, are withdrawn:

      Old start:      2027-03-02T08:00:00Z
      Old deadline:   2027-03-02T13:43:01Z

    {why}

    """
}
