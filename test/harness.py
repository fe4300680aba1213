"""What the scripts in this folder share. Each of them ends by calling `run_tests`."""
import ctypes
import os
import subprocess
from pathlib import Path

TOP = Path.cwd()
SCRATCH = TOP / "scratch"  # the program's temporary folder


def drop_privileges():
    """Makes permissions apply to the next program, even if the tests are run by root."""
    pr_capbset_drop = 24
    for capability in range(64):
        ctypes.CDLL(None).prctl(pr_capbset_drop, capability, 0, 0, 0)


def willitfit(*arguments, code, error="", memory="1G", before_start=drop_privileges):
    """Returns what the program prints. If `memory` is None, it goes by this machine's."""
    machine = ["--machine-memory", memory] if memory else []
    command = [os.environ["PROGRAM"], *machine, *arguments]
    result = subprocess.run(command, capture_output=True, text=True, preexec_fn=before_start)
    assert result.returncode == code, result
    assert error in result.stderr and bool(error) == bool(result.stderr), result
    assert not list(SCRATCH.iterdir()), "a sample was left behind"
    return result.stdout


def rows_of_runs(report):
    """The words in each row of the report's first table."""
    return [line.split() for line in report.split("\n\n")[1].splitlines()[1:]]


def cats(count):
    """A CSV file with `count` rows of 8 bytes."""
    return "id,text\n" + "".join(f"{n:03},cat\n" for n in range(1, count + 1))


def write_files(files):
    for name, text in files.items():
        Path(name).parent.mkdir(parents=True, exist_ok=True)
        Path(name).write_bytes(text.encode())


def run_tests(names, files):
    """Runs each test among `names` in a new folder, which starts with `files`."""
    SCRATCH.mkdir()
    os.environ["TMPDIR"] = str(SCRATCH)
    for name, test in list(names.items()):
        if name.startswith("test_"):
            print(name, flush=True)
            (TOP / name).mkdir()
            os.chdir(TOP / name)
            write_files(files)
            test()
