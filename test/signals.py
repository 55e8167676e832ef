#!/usr/bin/env python3
# A run that would never end still reports its NaN branches, however it's stopped.
import os
import signal
import subprocess

with open("endless.sim", "w") as file:
    file.write("let t = 0 / 0\nwhile not t >= 1 { output t }\n")


def restore_signals():
    for number in (signal.SIGINT, signal.SIGTERM, signal.SIGHUP):
        signal.signal(number, signal.SIG_DFL)


for stop in (signal.SIGINT, signal.SIGTERM, signal.SIGHUP, signal.SIGPIPE):
    run = subprocess.Popen(
        [os.environ["PROGRAM"], "endless.sim"],
        stdout=subprocess.PIPE,
        stderr=subprocess.PIPE,
        text=True,
        preexec_fn=restore_signals,
    )
    try:
        assert run.stdout.readline() == "t = NaN\n"
        if stop == signal.SIGPIPE:
            run.stdout.close()
        else:
            run.send_signal(stop)
        _, report = run.communicate(timeout=30)
    finally:
        run.kill()

    assert run.returncode == -stop, (stop, run.returncode, report)
    assert report.startswith("The simulation was interrupted"), (stop, report)
    assert "NaN >= 1 was false" in report, (stop, report)
