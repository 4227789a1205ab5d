// Lists of sites for the tests of other modules.

pub const header = "site,contacts,outage_start,offset_ns,rate_ppb,aging_ppb_per_day,"
  + "sensitivity_ppb_per_c,swing_c,limit_ns"

pub fn site_list(rows: [Str]) -> Text { "{header}\n{rows.join("\n")}\n" }

// This is safe for 1,200 s.
pub const alder = "Alder,ann@alder.test;al@alder.test,2027-03-02T08:00:00Z,400,0.3,0,0.05,4,1000"

// This is over its limit from the start.
pub const birch = "Birch,bo@birch.test,2027-03-02T09:00:00Z,-120.5,0,0,0,0,100"

// This is safe for over a day.
pub const cedar = "Cedar,cy@cedar.test,2027-03-02T11:00:00+01:00,0,0.001,0,0,0,1500"

pub const usual_sites: [Str] = [alder, birch, cedar]
