// A round whose list has changed since it was mailed. Its folder is from before --revise, so the
// tests that use it also show that such folders still work.
import server/scenarios { write_file }
import ./samples { header }
import ./scenes { with_list, write_old_record }

// Alder's swing has risen, Birch is over its limit, Dale is dropped and Elm is new.
const march_list = """
  {header}
  Cedar,Cy@cedar.test,2027-03-02T10:00:00Z,0,0,0,0.001,5,1000
  Birch,Bo@birch.test;bea@birch.test,2027-03-02T09:00:00Z,150,0.2,0,0,0,100
  Alder,ann@alder.test;amy@alder.test,2027-03-02T08:00:00Z,20,0.02,0.1,0.01,8,1500
  Elm,ed@elm.test,2027-03-02T12:00:00Z,101,0,0,0,0,100

  """

pub const march_plan = """
  Site   Outage start          Restore by            Seconds  Why
  Cedar  2027-03-02T10:00:00Z  2027-03-03T10:00:00Z    86400  capped at the horizon
  Birch  2027-03-02T09:00:00Z  REFUSED                     -  its offset of 150 ns is already over the 100 ns limit
  Alder  2027-03-02T08:00:00Z  2027-03-02T11:48:31Z    13711  reaches the 1500 ns limit
  Elm    2027-03-02T12:00:00Z  REFUSED                     -  its offset of 101 ns is already over the 100 ns limit

  2 planned, 2 refused, with a horizon of 86400 s

  """

pub const march_preview = """
  Site   Contact         Message     Notice
  Cedar  Cy@cedar.test   -           sent earlier
  Alder  ann@alder.test  revision    due
  Alder  amy@alder.test  first       due
  Alder  al@alder.test   withdrawal  due
  Birch  bo@birch.test   withdrawal  due
  Dale   dan@dale.test   withdrawal  due
  Dale   di@dale.test    withdrawal  due

  """

pub fn in_march(scene: fn()) {
  with_list(march_list, () => {
    write_file("march/plan.txt", "the old plan")
    write_old_record(
      "march",
      "Alder",
      1803974400,
      1803994981,
      `{"ann@alder.test": "sent", "al@alder.test": "sent"}`,
    )
    write_old_record(
      "march",
      "Dale",
      1803985200,
      1803986200,
      `{"di@dale.test": "sent", "dan@dale.test": "sent"}`,
    )
    write_old_record("march", "Birch", 1803978000, 1803978500, `{"bo@birch.test": "sent"}`)
    write_old_record(
      "march",
      "Cedar",
      1803981600,
      1804068000,
      `{"cy@cedar.test": "sent", "col@cedar.test": "sent"}`,
    )
    scene()
  })
}
