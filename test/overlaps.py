#!/usr/bin/env python3
"""Runs several copies of the built program on one folder, with the system's real locks."""
import fcntl
import os
import socket
import subprocess

PROGRAM = os.environ["PROGRAM"]
HEADER = ("site,contacts,outage_start,offset_ns,rate_ppb,aging_ppb_per_day,"
          "sensitivity_ppb_per_c,swing_c,limit_ns\n")
ALDER = "Alder,ann@alder.test,2027-03-02T08:00:00Z,40,0.02,0.1,0.01,4,1500\n"
IN_USE = (3, "", "holdover: march is in use by another run. Try again when it has finished\n")

# This relay never greets, so it holds up any run that reaches it.
relay = socket.create_server(("127.0.0.1", 0))
relay.settimeout(60)
preview = "plan sites.csv --horizon 1d --folder march"
send = (f"send sites.csv --horizon 1d --folder march --relay 127.0.0.1:{relay.getsockname()[1]}"
        " --tls off --from timing@net.test")
settle = "settle 1 --as lost --folder march"
told = "told Alder ann@alder.test --folder march"


def run(command):
    result = subprocess.run([PROGRAM, *command.split()], capture_output=True, text=True, timeout=60)
    return result.returncode, result.stdout, result.stderr


def check_holder(command, wait_until_held):
    holder = subprocess.Popen([PROGRAM, *command.split()])
    try:
        with wait_until_held():
            for other in [preview, send, f"{send} --revise", settle, told]:
                assert run(other) == IN_USE, other
            holder.kill()
    finally:
        holder.kill()
        holder.wait()
    assert run(preview)[0] == 0


with open("sites.csv", "w") as sites:
    sites.write(HEADER + ALDER)
check_holder(send, lambda: relay.accept()[0])

# A run has the folder from before it reads its list, which can take any time if that's a pipe.
os.mkfifo("pipe.csv")
check_holder(send.replace("sites.csv", "pipe.csv") + " --revise", lambda: open("pipe.csv", "w"))

# This is the lock that plan takes.
fcntl.flock(os.open("march", os.O_RDONLY), fcntl.LOCK_SH)
assert run(preview)[0] == 0 and run(send) == IN_USE and run(settle) == IN_USE
