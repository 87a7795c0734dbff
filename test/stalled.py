#!/usr/bin/env python3
# Checks that a signal ends the built program, $PROGRAM, while nobody is reading its output.
import os
import signal
import subprocess
import time


def check(options, stop):
    command = [os.environ["PROGRAM"], "in", *options]
    with subprocess.Popen(command, stdout=subprocess.PIPE, stderr=subprocess.PIPE) as process:
        try:
            time.sleep(1)  # Time to fill the pipe. A signal that comes sooner has to work too.
            process.send_signal(stop)

            # Well short of the 30 s after which the program gives up on stopping tidily.
            assert process.wait(15) == -stop, options
            assert process.stderr.read() == b"", options
        finally:
            process.kill()


with open("in", "w") as file:
    file.writelines(f"{number}\n" for number in range(10**6))

for stop in [signal.SIGINT, signal.SIGTERM, signal.SIGHUP]:
    signal.signal(stop, signal.SIG_DFL)  # If this script ignored it, so would the program.
    check([], stop)

check(["-o", "/dev/stdout"], signal.SIGTERM)

# A named pipe has no reader at first, and then one that reads nothing.
os.mkfifo("pipe")
os.symlink("pipe", "link")
check(["-o", "pipe"], signal.SIGTERM)
os.open("pipe", os.O_RDONLY | os.O_NONBLOCK)
for name in ["pipe", "link"]:
    check(["-o", name], signal.SIGTERM)
