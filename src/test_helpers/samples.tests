// Sites and addresses for the tests of other modules.
import smtp { Address }

pub fn address(text: Str) -> Address { Address.parse(text) else panic("that's an address") }

pub const header = "site,contacts,outage_start,offset_ns,rate_ppb,aging_ppb_per_day,"
  + "sensitivity_ppb_per_c,swing_c,limit_ns"

pub fn site_list(rows: [Str]) -> Text { "{header}\n{rows.join("\n")}\n" }

// This is safe for 1,200 s.
pub const alder = "Alder,ann@alder.test;al@alder.test,2027-03-02T08:00:00Z,400,0.3,0,0.05,4,1000"

// This is over its limit from the start.
pub const birch = "Birch,bo@birch.test,2027-03-02T09:00:00Z,-120.5,0,0,0,0,100"

// This is safe for over a day.
pub const cedar = "Cedar,cy@cedar.test,2027-03-02T11:00:00+01:00,0,0.001,0,0,0,1500"

pub const usual_sites: [Str] = [alder, birch, cedar]

// The contacts of those among them that are planned, in order.
pub const everyone: List<Text> = ["ann@alder.test", "al@alder.test", "cy@cedar.test"]

// Alder's time is earlier, and Amy replaces Al. So if it has been mailed, Ann is due a revision,
// Amy a first notice and Al a withdrawal.
pub const revised_alder = alder.replace("al@", "amy@").replace(",1000", ",900")

// Alder with the figures of README.md's example. It's safe until 13:39:02 if the swing is 4, and
// until 11:45:39 if it's 8.
pub fn example_alder(swing: Int, contacts: Str = "ann@alder.test") -> Text {
  "Alder,{contacts},2027-03-02T08:00:00Z,40,0.02,0.1,0.01,{swing},1500"
}
