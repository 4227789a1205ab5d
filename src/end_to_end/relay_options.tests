// The options that say how to reach the relay, and the password.
import codec
import server/scenarios {
  checkpoint, count_writes_containing, read_file, run_command, set_certificate_problem,
}
import ../test_helpers/fake_relay { FakeMailroom, Mailroom }
import ../test_helpers/samples { usual_sites }
import ../test_helpers/scenes { rejection, relay_password, secure_send, with_sites }

with scenarios
with Mailroom = FakeMailroom {}

test "the password is neither printed nor saved" {
  with_sites(usual_sites, () => {
    command = secure_send()
    result = run_command("{command} --user ops")
    expect result.exit_code == 1 and count_writes_containing("ann@alder.test") > 0
    for secret in [Text(relay_password), codec.base64("\u{0}ops\u{0}{relay_password}")] {
      expect not "{result.stdout}{result.stderr}".contains(secret)
      expect count_writes_containing(secret) == 0
    }
  })
}

test "nothing is sent with unsafe or mistaken settings" {
  with_sites(usual_sites, () => {
    command = secure_send()
    since = checkpoint()
    expect run_command("{command} --user ops --tls off")
      == rejection("--user needs TLS, to protect the password")

    expect run_command("RELAY_PASSWORD= {command} --user ops")
      == rejection("--user needs RELAY_PASSWORD to be set")
    expect run_command(command.replace("@net.test", ""))
      == rejection("--from isn't an email address")

    set_certificate_problem("smtp", :wrong_host)
    expect run_command("{command} --user ops").stdout.count("NOT SENT: TLS failed") == 3
    expect since.outgoing_calls("MAIL").is_empty()
  })
}

test "a sender that no relay could be greeted with is a wrong option" {
  with_sites(usual_sites, () => {
    command = secure_send()
    expect run_command(command.replace("@net.test", "@my_net.test"))
      == rejection("--from needs a domain that's a valid host name")

    expect read_file("march/plan.txt") is none
  })
}

const domain_parts: List<Text> = ["a", "0", ".", "-", "_", "[1.2.3.4]", "x".repeat(63)]

test "any sender is either a wrong option or good enough to send with" (picks: List<u8>) {
  domain = picks.map(pick => domain_parts[Int(pick) % domain_parts.size]).join("")
  with_sites(usual_sites, () => {
    command = secure_send()
    exit_code = run_command(command.replace("@net.test", "@{domain}")).exit_code
    expect exit_code == if read_file("march/plan.txt") is none { 2 } else { 1 }
  })
}
