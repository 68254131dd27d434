#!/usr/bin/env python3
# A notice that's piped in is highlighted if the output is a terminal. The simulated machine can't
# show that, since its streams are either all terminals or all pipes.
import os
import pty
import select
import subprocess

screen, terminal = pty.openpty()
command = [os.environ["PROGRAM"], "-w", "6", "-H", "2"]
subprocess.run(command, input="!高温".encode(), stdout=terminal, check=True, timeout=50)
shown = b""
while not shown.endswith(b"1/1\r\n") and select.select([screen], [], [], 10)[0]:
    shown += os.read(screen, 100)
assert shown.decode() == "\x1b[7m高温\x1b[0m\r\n 1/1\r\n", shown
