# Runs or skips the tests of the script that was started.
import os
import sys


# Call this on the script's last line. It runs each function whose name starts with test_.
def run_tests():
    tests = [test for name, test in vars(sys.modules["__main__"]).items() if name.startswith("test_")]
    assert tests, "the script has no tests"
    for test in tests:
        test()


def skip(reason):
    with open(os.environ["SKIP_FILE"], "w") as file:
        file.write(reason)
    sys.exit(0)
