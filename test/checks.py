"""Runs a script's checks, each in an empty folder. Any arguments name the only checks to run."""
import os
import signal
import sys
import tempfile
import traceback

SECONDS_PER_CHECK = 120

registered = []


def check(function):
    return check_each([()])(function)


def check_each(cases):
    """Makes a check of each case, which is a tuple of the function's arguments."""

    def register(function):
        registered.extend((function, case) for case in cases)
        return function

    return register


def title(function, case):
    return " ".join(getattr(part, "__name__", None) or repr(part) for part in [function, *case])


def run_checks():
    top, failed = os.getcwd(), []
    for function, case in registered:
        if sys.argv[1:] and function.__name__ not in sys.argv[1:]:
            continue
        print(title(function, case), flush=True)  # The alarm would end the script without a word.
        signal.alarm(SECONDS_PER_CHECK)
        with tempfile.TemporaryDirectory(dir=top) as folder:
            os.chdir(folder)
            try:
                function(*case)
            except Exception:
                traceback.print_exc()
                failed.append(title(function, case))
            os.chdir(top)
    if failed:
        sys.exit("These checks failed:\n  " + "\n  ".join(failed))
