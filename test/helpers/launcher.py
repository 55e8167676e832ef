# Starts the built program on a simulation.
import os
import subprocess


# Returns the process. Its outputs and its report go to pipes, unless `popen` says otherwise.
# `megabytes` is a memory limit. Nothing enforces it, but the program reads it just as it would a
# container's, which would kill it.
def start(source, *options, name="a.sim", megabytes=None, **popen):
    with open(name, "w") as file:
        file.write(source)
    limit = {} if megabytes is None else {"STET_MEMORY": f"{megabytes}M"}
    pipes = {"stdout": subprocess.PIPE, "stderr": subprocess.PIPE}
    return subprocess.Popen([os.environ["PROGRAM"], *options, name], env=os.environ | limit, **(pipes | popen))


# Returns the exit code, the outputs and the report.
def run(source, *options, megabytes=None):
    with start(source, *options, megabytes=megabytes, text=True) as process:
        outputs, report = process.communicate()
    return process.returncode, outputs, report
