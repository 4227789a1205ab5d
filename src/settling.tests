import ./relay { Relay }
import ./test_helpers/fake_ports { FakeArchive, FakeRelay, mail_sites }
import ./test_helpers/samples { alder }

with Archive = FakeArchive {}, Relay = FakeRelay {}

test "settling one message leaves the others in doubt" {
  Relay.unknown_user = "al@alder.test"
  Relay.transmit.answer_next(:timed_out)
  [:unconfirmed(first), :not_sent(_)] = mail_sites([alder]) else panic("Ann's copy is in doubt")

  Relay.unknown_user = ""
  Relay.transmit.answer_next(:timed_out)
  [_, :unconfirmed(second)] = mail_sites([alder]) else panic("Al's copy is in doubt")

  expect settle(first, arrived: true)?.site == "Alder"
  expect settle(first, arrived: false) is none
  expect mail_sites([alder]) == [:sent_earlier, :unconfirmed(second)]

  expect settle(second, arrived: false)?.site == "Alder"
  expect mail_sites([alder]) == [:sent_earlier, :sent]
  expect Relay.delivered == ["al@alder.test"]
}
