#!/usr/bin/env python3
"""Checks that the built program's real time limits count as stalls. This takes 15 minutes.

Run it as: slow/stalled_relay.py out/holdover
"""
import os
import socket
import subprocess
import sys
import tempfile
import threading
from concurrent.futures import ThreadPoolExecutor

PROGRAM = os.path.abspath(sys.argv[1])
SITE_COUNT = 20_000
SITES = ("site,contacts,outage_start,offset_ns,rate_ppb,aging_ppb_per_day,"
         "sensitivity_ppb_per_c,swing_c,limit_ns\n"
         + "".join(f"S{n},s{n}@net.test,2027-03-02T08:00:00Z,0,1,0,0,0,100\n"
                   for n in range(SITE_COUNT)))


def check(tls, replies):
    """The relay gives these replies on each connection, and then says no more."""
    listener = socket.create_server(("127.0.0.1", 0))
    connections = []

    def serve():
        while True:
            connection, _ = listener.accept()
            connections.append(connection)
            connection.sendall(b"220 relay\r\n")
            for reply in replies:
                connection.recv(1000)
                connection.sendall(reply)

    threading.Thread(target=serve, daemon=True).start()
    with tempfile.TemporaryDirectory() as folder:
        with open(f"{folder}/sites.csv", "w") as sites:
            sites.write(SITES)
        command = (f"send sites.csv --horizon 1d --folder round --from timing@net.test --tls {tls}"
                   f" --relay 127.0.0.1:{listener.getsockname()[1]}")
        result = subprocess.run([PROGRAM, *command.split()], cwd=folder, capture_output=True,
                                text=True, timeout=16 * 60)

    assert result.returncode == 3 and len(connections) == 3, (result.stderr, len(connections))
    assert result.stdout.count("NOT SENT: ") == SITE_COUNT
    assert result.stdout.count("stalled on three sites in a row") == SITE_COUNT - 3


with ThreadPoolExecutor() as pool:
    at_contact = pool.submit(check, "off", [b"250 relay\r\n", b"250 ok\r\n"])
    at_handshake = pool.submit(check, "starttls", [b"250-relay\r\n250 STARTTLS\r\n", b"220 go\r\n"])
    at_contact.result()
    at_handshake.result()
