#!/usr/bin/env python3
# Checks that a signal ends the built program, $PROGRAM, while nobody is reading its output.
import os
import signal
import subprocess
import time


def check(options, stop):
    command = [os.environ["PROGRAM"], "in", *options]
    with subprocess.Popen(command, stdout=subprocess.PIPE, stderr=subprocess.PIPE) as process:
        try:
            time.sleep(1)  # Time to fill the pipe. A signal that comes sooner has to work too.
            process.send_signal(stop)

            # Well short of the 30 s after which the program gives up on stopping tidily.
            assert process.wait(15) == -stop, options
            assert process.stderr.read() == b"", options
        finally:
            process.kill()


with open("in", "w") as file:
    file.writelines(f"{number}\n" for number in range(10**6))

check([], signal.SIGTERM)
