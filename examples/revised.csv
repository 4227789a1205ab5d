site,contacts,outage_start,offset_ns,rate_ppb,aging_ppb_per_day,sensitivity_ppb_per_c,swing_c,limit_ns
Alder,ann@alder.example;amy@alder.example,2027-03-02T08:00:00Z,40,0.02,0.1,0.01,8,1500
Birch,bo@birch.example,2027-03-02T09:00:00Z,-120.5,0.002,0.001,0.003,2,100
