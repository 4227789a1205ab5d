// The message that tells a site when its antenna has to be back.
import smtp { Address, Mail, Mailbox }
import ./plan { Restoration, utc }
import ./sites { Site }

// Whether a mail gives the site's times, written as they are in the plan.
spec fn gives_times(mail: Mail, site: Site, restoration: Restoration) -> Bool {
  mail.subject == "{site.name}: restore the GNSS antenna by {utc(restoration.at)}"
    and mail.text.contains("Outage starts:  {utc(site.outage_start)}\n")
    and mail.text.contains("Restore by:     {utc(restoration.at)}\n")
    and mail.text.contains("Time allowed:   {restoration.seconds} s\n")
}

fn subject(site: Site, restoration: Restoration) -> Text {
  "{site.name}: restore the GNSS antenna by {utc(restoration.at)}"
}

fn body(site: Site, restoration: Restoration) -> Text {
  budget = site.budget
  why = if restoration.is_capped {
    "This is the plan's horizon. The predicted error is still within the limit."
  } else {
    "One second later, the predicted time error is over the limit."
  }

  """
    The GNSS antenna at {site.name} is going down for maintenance.

      Outage starts:  {utc(site.outage_start)}
      Restore by:     {utc(restoration.at)}
      Time allowed:   {restoration.seconds} s

    {why}

    Times are in UTC. The prediction holds only for these figures:

      Allowed error:  {budget.limit.text().without_trailing_zeros()} ns
      Offset:         {budget.offset.text().without_trailing_zeros()} ns
      Rate:           {budget.rate.text().without_trailing_zeros()} ppb
      Aging:          {budget.aging_per_day.text().without_trailing_zeros()} ppb a day
      Sensitivity:    {budget.sensitivity_per_degree.text().without_trailing_zeros()} ppb a degree C
      Temperature:    within {budget.swing.text().without_trailing_zeros()} C of where it starts

    """
}

// Returns the whole message, with its headers. `id` has to be a UUID, and begins the Message-ID.
pub fn write(site: Site, restoration: Restoration, sender: Address, now: Moment, id: Str) -> Text {
  claim last Mail.write(mail, _, _, written) returned _
    and written == result
    and gives_times(mail, site, restoration)

  mail = Mail {
    sender: Mailbox { name: "", address: sender },
    to: site.contacts.map(address => Mailbox { name: "", address }),
    subject: subject(site, restoration),
    text: body(site, restoration),
  }

  var message = ""
  mail.write(now, id, edit message) catch e { panic("a site's name and a UUID can be mailed: {e}") }
  message
}
