// The messages that tell a site when its antenna has to be back, and that take that back.
import smtp { Address, Mail, Mailbox }
import ./archive { Content }
import ./plan { Restoration, Times, utc }
import ./sites { Site }
import ./standing { Message, Standing }

// Whether a mail's text gives the site's times, written as they are in the plan.
spec fn gives_times(text: Str, site: Site, restoration: Restoration) -> Bool {
  text.contains("Outage starts:  {utc(site.outage_start)}\n")
    and text.contains("Restore by:     {utc(restoration.at)}\n")
    and text.contains("Time allowed:   {restoration.seconds} s\n")
}

spec fn names_old_times(text: Str, times: Times) -> Bool {
  text.contains("Old start:      {utc(times.outage_start)}\n")
    and text.contains("Old deadline:   {utc(times.restore_by)}\n")
}

spec fn says(mail: Mail, standing: Standing, message: Message) -> Bool {
  match (message, standing) {
    (:first(_), :planned(site, restoration)) => mail.subject
        == "{site.name}: restore the GNSS antenna by {utc(restoration.at)}"
      and gives_times(mail.text, site, restoration)
    (:revision(_, replaces), :planned(site, restoration)) => mail.subject
        == "{site.name}: REVISED: restore the GNSS antenna by {utc(restoration.at)}"
      and gives_times(mail.text, site, restoration)
      and if replaces is :times(held) { names_old_times(mail.text, held) }
    (:withdrawal(held), _) => mail.subject
        == "{standing.name()}: WITHDRAWN: do not rely on your restoration time"
      and names_old_times(mail.text, held)
    else => false
  }
}

fn body(site: Site, restoration: Restoration) -> Text {
  claim gives_times(result, site, restoration)

  budget = site.budget
  why = if restoration.is_capped {
    "This is the plan's horizon. The predicted error is still within the limit."
  } else {
    "One second later, the predicted time error is over the limit."
  }

  """
    The GNSS antenna at {site.name} is going down for maintenance.

      Outage starts:  {utc(site.outage_start)}
      Restore by:     {utc(restoration.at)}
      Time allowed:   {restoration.seconds} s

    {why}

    Times are in UTC. The prediction holds only for these figures:

      Allowed error:  {budget.limit.text().without_trailing_zeros()} ns
      Offset:         {budget.offset.text().without_trailing_zeros()} ns
      Rate:           {budget.rate.text().without_trailing_zeros()} ppb
      Aging:          {budget.aging_per_day.text().without_trailing_zeros()} ppb a day
      Sensitivity:    {budget.sensitivity_per_degree.text().without_trailing_zeros()} ppb a degree C
      Temperature:    within {budget.swing.text().without_trailing_zeros()} C of where it starts

    """
}

// The labels aren't a notice's, so that nobody who skims takes these for the times to keep.
fn old_times(times: Times) -> Text {
  claim names_old_times(result, times)

  "  Old start:      {utc(times.outage_start)}\n  Old deadline:   {utc(times.restore_by)}\n"
}

fn revision_body(site: Site, restoration: Restoration, replaces: Content) -> Text {
  claim gives_times(result, site, restoration)
  claim if replaces is :times(held) { names_old_times(result, held) }

  replaced: Text = match replaces {
    :times(held) => "This replaces the times that you were sent earlier:\n\n{old_times(held)}"
    :withdrawal => "This replaces the withdrawal that you were sent earlier.\n"
  }

  "{body(site, restoration)}\n{replaced}"
}

table withdrawal_reason(standing: Standing) -> Str {
  :refused(_)    => "The site is refused: its clock is over its limit when the outage begins."
  :unlisted(_)   => "The site is no longer listed in the plan."
  :planned(_, _) => "The site's times have changed, and you are no longer its contact."
}

fn withdrawal_body(standing: Standing, held: Times) -> Text {
  claim names_old_times(result, held)

  """
    Do not rely on the times that you were sent for the GNSS antenna at {standing.name()}.
    These times, in UTC, are withdrawn:

    {old_times(held)}
    {withdrawal_reason(standing)}

    """
}

// Returns the whole message, with its headers. `id` has to be a UUID, and begins the Message-ID.
pub fn write(
  standing: Standing,
  message: Message,
  to: [Address],
  sender: Address,
  now: Moment,
  id: Str,
) -> Text {
  claim last Mail.write(mail, _, _, written) returned _
    and written == result
    and says(mail, standing, message)

  (subject, text): (Text, Text) = match (message, standing) {
    (:first(_), :planned(site, restoration)) =>
      ("restore the GNSS antenna by {utc(restoration.at)}", body(site, restoration))
    (:revision(_, replaces), :planned(site, restoration)) => (
      "REVISED: restore the GNSS antenna by {utc(restoration.at)}",
      revision_body(site, restoration, replaces),
    )
    (:withdrawal(held), _) =>
      ("WITHDRAWN: do not rely on your restoration time", withdrawal_body(standing, held))
    else => panic("only a planned site is given times")
  }

  // A first notice is true for all of the site's contacts. The others are about what `to` holds.
  addressed = if message is :first(_) { standing.contacts() } else { to }
  mail = Mail {
    sender: Mailbox { name: "", address: sender },
    to: addressed.map(address => Mailbox { name: "", address }),
    subject: "{standing.name()}: {subject}",
    text,
  }

  var written = ""
  mail.write(now, id, edit written) catch e { panic("a site's name and a UUID can be mailed: {e}") }
  written
}
