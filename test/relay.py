#!/usr/bin/env python3
"""Runs the built program against a relay on the loopback address, with real TLS and a sign-in."""
import base64
import email
import email.policy
import os
import shutil
import socket
import ssl
import subprocess
import sys
import threading

PASSWORD = "correct horse"
HEADER = ("site,contacts,outage_start,offset_ns,rate_ppb,aging_ppb_per_day,"
          "sensitivity_ppb_per_c,swing_c,limit_ns\n")

if not shutil.which("openssl"):
    with open(os.environ["SKIP_FILE"], "w") as skip:
        skip.write("openssl is needed to make the relay's certificate")
    sys.exit(0)

subprocess.run(
    "openssl req -x509 -newkey rsa:2048 -nodes -days 2 -keyout key.pem -out cert.pem"
    " -subj /CN=relay -addext subjectAltName=IP:127.0.0.1"
    " -addext basicConstraints=critical,CA:FALSE".split(), check=True, capture_output=True)
context = ssl.SSLContext(ssl.PROTOCOL_TLS_SERVER)
context.load_cert_chain("cert.pem", "key.pem")
inbox = []


def converse(connection, is_implicit):
    if is_implicit:
        connection = context.wrap_socket(connection, server_side=True)
    lines = connection.makefile("rb")
    recipients = []
    connection.sendall(b"220 relay\r\n")
    while line := lines.readline().decode().strip():
        reply = "250 ok"
        if line == "STARTTLS":
            connection.sendall(b"220 go ahead\r\n")
            connection = context.wrap_socket(connection, server_side=True)
            lines = connection.makefile("rb")
            continue
        if line.startswith("EHLO"):
            is_secure = isinstance(connection, ssl.SSLSocket)
            reply = "250-relay\r\n250 " + ("AUTH PLAIN" if is_secure else "STARTTLS")
        elif line.startswith("AUTH PLAIN"):
            given = base64.b64decode(line.split()[2]).decode()
            reply = "235 welcome" if given == f"\0ops\0{PASSWORD}" else f"535 not {given[5:]}"
        elif line.startswith("RCPT"):
            recipients.append(line[len("RCPT TO:<"):-1])
        elif line == "DATA":
            connection.sendall(b"354 go ahead\r\n")
            text = b""
            while (part := lines.readline()) != b".\r\n":
                if not part:
                    return
                text += part
            inbox.append((recipients, email.message_from_bytes(text, policy=email.policy.default)))
        connection.sendall(reply.encode() + b"\r\n")


def start_relay(is_implicit):
    listener = socket.create_server(("127.0.0.1", 0))

    def serve():
        while True:
            connection, _ = listener.accept()
            connection.setsockopt(socket.IPPROTO_TCP, socket.TCP_NODELAY, 1)
            try:
                converse(connection, is_implicit)
            except OSError:
                pass  # The program hangs up on a certificate that it doesn't trust.

    threading.Thread(target=serve, daemon=True).start()
    return f"127.0.0.1:{listener.getsockname()[1]}"


def send(options, exit_code, password=PASSWORD):
    command = f"send sites.csv --horizon 1d --from timing@net.test --user ops {options}"
    result = subprocess.run([os.environ["PROGRAM"], *command.split()], capture_output=True,
                            text=True, timeout=300, env={**os.environ, "RELAY_PASSWORD": password})
    assert result.returncode == exit_code, result
    assert password not in result.stdout + result.stderr, result
    return result.stdout


def write_sites(count, swing=3):
    with open("sites.csv", "w", encoding="utf-8") as sites:
        sites.write(HEADER + "Late,late@net.test,2027-03-02T08:00:00Z,101,0,0,0,0,100\n")
        for n in range(count):
            sites.write(f"Tromsø-{n},a{n}@net.test;b{n}@net.test,2027-03-02T08:00:00Z,"
                        f"{n},0.01,0.1,0.002,{swing},1500\n")


def check_inbox(plan, count, label=""):
    assert len(inbox) == count, len(inbox)
    rows = [line.split() for line in plan.splitlines()[2:2 + count]]
    for n, ((recipients, message), row) in enumerate(zip(inbox, rows, strict=True)):
        assert recipients == [f"a{n}@net.test", f"b{n}@net.test"], recipients
        assert message["subject"] == f"Tromsø-{n}: {label}restore the GNSS antenna by {row[2]}"
        assert f"Restore by:     {row[2]}" in message.get_content()
    inbox.clear()


starttls = f"--relay {start_relay(False)} --folder network"
write_sites(500)
assert "NOT SENT: TLS failed" in send(starttls, 3)
assert "refused the sign-in with 535" in send(f"{starttls} --ca cert.pem", 3, password="hunter2")
assert not inbox

plan = send(f"{starttls} --ca cert.pem", 1)
with open("network/plan.txt", encoding="utf-8") as saved:
    assert plan.startswith(saved.read())
check_inbox(plan, 500)
assert send(f"{starttls} --ca cert.pem", 1).count("sent earlier") == 1000 and not inbox

# The forecast changes, and 100 sites are dropped.
write_sites(400, swing=8)
preview = subprocess.run(
    [os.environ["PROGRAM"], *"plan sites.csv --horizon 1d --folder network".split()],
    capture_output=True, text=True)
revised = send(f"{starttls} --ca cert.pem --revise", 1)
assert preview.returncode == 1 and revised == preview.stdout.replace(" due\n", " sent\n"), preview
for n in reversed(range(400, 500)):
    recipients, message = inbox.pop()
    assert recipients == [f"a{n}@net.test", f"b{n}@net.test"], recipients
    assert message["subject"] == f"Tromsø-{n}: WITHDRAWN: do not rely on your restoration time"
    assert plan.splitlines()[2 + n].split()[2] in message.get_content()
check_inbox(revised, 400, "REVISED: ")
assert send(f"{starttls} --ca cert.pem", 1).count("sent earlier") == 800 and not inbox

# The forecast changes again, and the first 300 sites hear ahead of the others.
write_sites(400, swing=12)
only = " ".join(f"--only TROMSØ-{n}" for n in reversed(range(300)))
early = send(f"{starttls} --ca cert.pem --revise {only}", 3)
assert early.count(" sent\n") == early.count("@") == 600
check_inbox(early, 300, "REVISED: ")
assert send(f"{starttls} --ca cert.pem --revise", 1).count(" sent\n") == 200 and len(inbox) == 100
inbox.clear()

write_sites(2)
check_inbox(send(f"--relay {start_relay(True)} --folder pair --tls implicit --ca cert.pem", 1), 2)
