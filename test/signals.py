#!/usr/bin/env python3
# A run that would never end still reports its NaN branches, however it's stopped.
import os
import re
import resource
import signal
import time

from helpers.launcher import start
from helpers.script import run_tests

# Every signal stops a run, except those that don't end a process, can't be caught, or mean that the
# process itself has crashed or failed to write.
OTHERS = "CHLD CONT INFO TSTP TTIN TTOU URG WINCH  KILL STOP  ABRT BUS EMT FPE ILL SEGV STKFLT SYS TRAP  PIPE XFSZ"
STOPS = signal.valid_signals() - {getattr(signal, "SIG" + name, None) for name in OTHERS.split()}

CHATTY = "let t = 0 / 0\nwhile not t >= 1 { output t }\n"
SILENT = "let t = 0 / 0\noutput t while not t >= 1 {}\n"


def prepare_child():
    resource.setrlimit(resource.RLIMIT_CORE, (0, 0))
    for number in STOPS:
        signal.signal(number, signal.SIG_DFL)


def start_stoppable(source, **popen):
    return start(source, bufsize=0, preexec_fn=prepare_child, **popen)


# Returns the rest of the outputs, and the report.
def finish(run, exit_code):
    try:
        outputs, report = run.communicate(timeout=30)
    finally:
        run.kill()

    assert run.returncode == exit_code, (exit_code, run.returncode, report)
    assert report.startswith(b"The simulation was interrupted"), (exit_code, report)
    assert b"NaN >= 1 was false" in report, (exit_code, report)
    assert b"== Bad values still in memory ==\n\nHeld in 1 place: t\n" in report, (exit_code, report)
    return outputs, report.decode()


def test_each_signal():
    for stop in STOPS:
        for source in (CHATTY, SILENT):
            run = start_stoppable(source)
            first = run.stdout.readline()
            run.send_signal(stop)
            rest, report = finish(run, 152 if stop == signal.SIGXCPU else -stop)

            # Each output that the report counts was printed, once.
            count = int(re.search(r"Bad outputs: ([\d,]+)", report)[1].replace(",", ""))
            assert first + rest == b"t = NaN\n" * count, (stop, count, len(rest))


def test_closed_pipe():
    run = start_stoppable(CHATTY)
    first = run.stdout.readline()
    run.stdout.close()
    finish(run, -signal.SIGPIPE)
    assert first == b"t = NaN\n"


def test_reader_that_stopped_reading():
    for stop in (signal.SIGTERM, signal.SIGUSR2):
        reader, writer = os.pipe()
        run = start_stoppable(CHATTY, stdout=writer)
        os.read(reader, 1)
        time.sleep(0.5)  # The pipe fills up.
        run.send_signal(stop)
        _, report = finish(run, -stop)
        assert "outputs were lost" in report, report


def test_full_disk():
    if os.path.exists("/dev/full"):
        with open("/dev/full", "w") as full:
            _, report = finish(start_stoppable(CHATTY, stdout=full), 3)
        assert "outputs were lost" in report, report


def test_report_larger_than_a_pipe():
    run = start_stoppable("let t = 0 / 0\n" + "if t < 1 {}\n" * 5000 + "output t while not t >= 1 {}")
    run.stdout.readline()
    run.send_signal(signal.SIGINT)
    time.sleep(0.5)  # The report has to wait for its reader.
    _, report = finish(run, -signal.SIGINT)
    assert report.count("NaN < 1 was false") == 5000


run_tests()
