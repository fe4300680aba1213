#!/usr/bin/env python3
"""Runs the built program on real commands, for what only the operating system can show."""
import json
import os
import random
import re
import resource
import shutil
import signal
import subprocess
import sys
import time
from pathlib import Path

from harness import SCRATCH, run_tests, willitfit

resource.setrlimit(resource.RLIMIT_CORE, (0, 0))  # SIGQUIT would dump core.
LINES = [f"document {n} {'word ' * (n % 7)}\n" for n in range(2000)]
FILES = {"news.txt": "".join(LINES), "n.txt": "".join(f"{n}\n" for n in range(1, 20_001))}
ONE_SAMPLE = ["--smallest", "5", "--largest", "5", "news.txt"]
QUICK_REMARK = (
    "The samples ran too quickly to show steep growth, so the ranges allow for it. "
    "Larger samples would narrow them.\n"
)


def python(code, *arguments):
    return [sys.executable, "-S", "-c", "import os, sys, time\n" + code, *arguments]


def mebibytes_needed(report):
    return float(re.search(r"memory  at least ([\d.]+) MiB", report)[1])


def biggest_sample(report):
    return int(re.search(r"likely to fit: ([\d,]+)", report)[1].replace(",", ""))


def assert_gone(pid_file):
    for pid in Path(pid_file).read_text().split():
        assert not Path("/proc", pid).exists(), f"process {pid} is still running"


def test_samples_of_a_file_are_nested_and_whole():
    record = "import json; print(json.dumps(sys.stdin.readlines()), file=open('seen', 'a'))"
    willitfit("news.txt", *python(record), memory=None, code=0)
    seen = [json.loads(line) for line in open("seen")]
    assert sorted({len(sample) for sample in seen}) == [10, 20, 40, 80, 160, 320, 500]
    for smaller, larger in zip(seen, seen[1:]):
        assert set(smaller) <= set(larger) <= set(LINES) and len(set(larger)) == len(larger)


def test_a_command_that_wrecks_its_sample_leaves_the_corpus_alone():
    names = [b"texts/%d/caf\xe9 %d.txt" % (n % 3, n) for n in range(40)]
    for name in names:
        os.makedirs(os.path.dirname(name), exist_ok=True)
        with open(name, "wb") as file:
            file.write(name[6:])

    wreck = 'cd "$1"; for f in */*; do [ "$(cat "$f")" = "$f" ] || exit 1; echo > "$f"; done'
    willitfit("texts/", "--", "sh", "-c", wreck, "sh", "{sample}", code=0)
    assert all(open(name, "rb").read() == name[6:] for name in names)


def test_a_sample_that_the_command_made_read_only_is_removed():
    archive = 'mkdir "$1.out"; cp "$1" "$1.out"; chmod -R a-w "$1.out"'
    report = willitfit(*ONE_SAMPLE, "sh", "-c", archive, "sh", "{sample}", code=1)
    assert "failed" not in report, report


def test_a_command_that_would_read_the_whole_corpus_is_not_run():
    willitfit("news.txt", "touch", "ran", "--reference=./news.txt", code=2, error="whole")
    assert not Path("ran").exists()


def test_nothing_fits_if_the_command_cannot_be_started():
    report = willitfit("news.txt", "./no-such-script", code=1)
    assert "the command couldn't be started" in report, report
    assert report.endswith("Biggest sample likely to fit: none.\n"), report


def test_arguments_arrive_unchanged():
    check = r"assert sys.argv[1:] == ['', '--seed', '{} \"a b\"', 'caf\udce9'], sys.argv"
    report = willitfit(*ONE_SAMPLE, *python(check, "", "--seed", '{} "a b"', b"caf\xe9"), code=1)
    assert "failed" not in report, report


def test_a_command_may_name_thousands_of_files():
    lexicons = [f"lexicons/language-{n:04}/words.txt" for n in range(5000)]
    report = willitfit(*ONE_SAMPLE, *python("assert len(sys.argv) == 5001", *lexicons), code=1)
    assert "failed" not in report, report


def test_any_arguments_that_linux_accepts_arrive_unchanged():
    draw = random.Random(1)
    record = "open('words', 'wb').write(b'\\0'.join(map(os.fsencode, sys.argv[1:])))"
    for count, longest in [(1, 131_071), (5, 131_071), (300, 2000), (20_000, 10), (20, 3)]:
        sizes = [longest] + [draw.randint(0, longest) for _ in range(count - 1)]
        words = [bytes(draw.choices(range(1, 256), k=size)) for size in sizes]
        willitfit(*ONE_SAMPLE, *python(record, *words), code=1)
        assert Path("words").read_bytes().split(b"\0") == words, (count, longest)


def test_the_time_limit_kills_even_a_process_that_ran_away():
    script = "setsid sh -c 'echo $$ >> timed; exec sleep 100' & echo $$ >> timed; trap '' TERM; wait"
    report = willitfit("--time-limit", "2s", "news.txt", "sh", "-c", script, code=1)
    assert "stopped by the time limit" in report, report
    assert len(Path("timed").read_text().split()) == 2
    assert_gone("timed")


def test_the_memory_limit_adds_up_processes_and_their_orphans():
    workers = """
for _ in range(3):
    if os.fork() == 0:
        if os.fork(): os._exit(0)
        print(os.getpid(), file=open('hungry', 'a'))
        held = b'x' * (60 << 20)
        break
time.sleep(100)"""
    report = willitfit("--memory-limit", "150M", "news.txt", *python(workers), code=1)
    assert "stopped by the memory limit" in report, report
    assert_gone("hungry")


# The nine processes hold over 257 MiB. Whether a worker is just its parent's size varies.
def test_the_memory_limit_adds_up_the_workers_of_a_stage():
    Path("stage.py").write_text("""import os, time
table = bytearray(b'x') * 30_000_000
def work():
    for i in range(0, len(table), 4096): table[i] = 0
    time.sleep(100)
if os.fork() == 0:
    for _ in range(7):
        if os.fork() == 0: work(); os._exit(0)
    work()
    for _ in range(7): os.wait()
    os._exit(0)
os.wait()
""")
    limits = ["--memory-limit", "240M", "--time-limit", "10s"]
    for _ in range(10):
        report = willitfit(*limits, *ONE_SAMPLE, sys.executable, "stage.py", code=1)
        assert "stopped by the memory limit" in report, report


def test_the_memory_limit_holds_after_the_main_thread_has_exited():
    threaded = """
import ctypes, threading
def work():
    time.sleep(0.2)
    held = b'x' * (200 << 20)
    time.sleep(100)
threading.Thread(target=work).start()
ctypes.CDLL(None).pthread_exit(0)"""
    limits = ["--memory-limit", "150M", "--time-limit", "10s"]
    report = willitfit(*limits, "news.txt", *python(threaded), code=1)
    assert "stopped by the memory limit" in report, report


# Linux hides a process's pages if it's set-user-ID, or if it asks, as this one does.
def test_the_memory_limit_adds_up_processes_whose_pages_are_hidden():
    workers = """
import ctypes
pr_set_dumpable = 4
ctypes.CDLL(None).prctl(pr_set_dumpable, 0, 0, 0, 0)
os.fork(); os.fork()
held = b'x' * (60 << 20)
time.sleep(100)"""
    limits = ["--memory-limit", "150M", "--time-limit", "10s"]
    report = willitfit(*limits, "news.txt", *python(workers), code=1)
    assert "stopped by the memory limit" in report, report


def test_shared_and_reserved_memory_is_not_counted_again():
    sharing = """
import mmap, subprocess
reserved = mmap.mmap(-1, 1 << 30)
held = b'x' * (100 << 20)
for _ in range(100): subprocess.run(['true'])
for _ in range(3):
    if os.fork() == 0: time.sleep(0.3); os._exit(0)
for _ in range(3): os.wait()"""
    report = willitfit("--memory-limit", "150M", *ONE_SAMPLE, *python(sharing), code=1)
    assert "stopped by" not in report and "failed" not in report, report
    assert 100 < mebibytes_needed(report) < 130, report


# The child has to open the pipe before it runs its program, so it borrows the pages until then.
def test_a_child_that_is_slow_to_start_its_program_adds_nothing():
    spawning = """
os.mkfifo('gate')
held = b'x' * (100 << 20)
if os.fork() == 0: time.sleep(0.5); open('gate', 'w'); os._exit(0)
opening = (os.POSIX_SPAWN_OPEN, 3, 'gate', os.O_RDONLY, 0)
os.posix_spawnp('true', ['true'], os.environ, file_actions=[opening])
os.remove('gate')"""
    report = willitfit("--memory-limit", "150M", *ONE_SAMPLE, *python(spawning), code=1)
    assert "stopped by" not in report and "failed" not in report, report
    assert 100 < mebibytes_needed(report) < 130, report


def test_a_flood_of_output_does_not_block_the_command():
    flood = "head -c 50000000 /dev/zero; yes | head -c 50000000 >&2; echo the end >&2; exit 7"
    report = willitfit("news.txt", "sh", "-c", flood, code=1)
    assert "exited with code 7" in report and "  | the end\n" in report, report


def start_and_wait_for_command(script, before_start):
    """Returns the running tool, once its command has started and has listed itself in `pids`."""
    Path("pids").unlink(missing_ok=True)
    command = ["sh", "-c", f"{script} & echo $$ $! > ready; mv ready pids; wait"]
    tool = subprocess.Popen(
        [os.environ["PROGRAM"], *ONE_SAMPLE, *command],
        stdout=subprocess.DEVNULL,
        preexec_fn=before_start,
    )
    while not Path("pids").exists():
        assert tool.poll() is None
        time.sleep(0.01)

    return tool


def test_a_signal_stops_the_command_and_removes_its_sample():
    names = "INT TERM HUP QUIT XCPU USR1 USR2 ALRM VTALRM PROF IO PWR".split()
    real_time = range(signal.SIGRTMIN, signal.SIGRTMAX + 1)
    for number in [*(signal.Signals["SIG" + name] for name in names), *real_time]:
        tool = start_and_wait_for_command("sleep 100", lambda: signal.signal(number, signal.SIG_DFL))
        tool.send_signal(number)

        # The runtime ends by raising the signal again. Now and then its other thread takes a
        # SIGXCPU first, and it falls back on the code that a shell shows for that signal.
        code = tool.wait()
        assert code == -number or (number, code) == (signal.SIGXCPU, 152), (number, code)
        assert_gone("pids")
        assert not list(SCRATCH.iterdir()), number


def test_what_the_command_leaves_in_the_background_is_killed():
    report = willitfit(*ONE_SAMPLE, "sh", "-c", "setsid sleep 100 & echo $! >> left", code=1)
    assert "stopped by" not in report and "failed" not in report, report
    assert_gone("left")


def test_the_command_does_not_outlive_a_tool_that_is_killed():
    tool = start_and_wait_for_command("setsid sleep 100", None)
    tool.kill()
    tool.wait()
    pids = Path("pids").read_text().split()
    deadline = time.monotonic() + 20
    while any(Path("/proc", pid).exists() for pid in pids) and time.monotonic() < deadline:
        time.sleep(0.01)

    assert_gone("pids")
    for sample in SCRATCH.iterdir():  # SIGKILL can't be caught, so the test has to tidy up.
        shutil.rmtree(sample)


def test_pressing_ctrl_c_again_does_not_cut_the_removal_short():
    litter = '(cd "$TMPDIR"/willitfit-* && seq 40000 | xargs mkdir) || exit; sleep 100'
    tool = start_and_wait_for_command(litter, lambda: signal.signal(signal.SIGINT, signal.SIG_DFL))
    while tool.poll() is None:
        tool.send_signal(signal.SIGINT)
        time.sleep(0.02)

    assert tool.returncode == -signal.SIGINT
    assert not list(SCRATCH.iterdir())


def test_a_signal_that_is_harmless_or_was_ignored_stops_nothing():
    ignored = [signal.SIGINT, signal.SIGHUP, signal.SIGUSR1, signal.SIGRTMAX]
    tool = start_and_wait_for_command(
        "while [ ! -e sent ]; do sleep 0.1; done",
        lambda: [signal.signal(number, signal.SIG_IGN) for number in ignored],
    )
    for number in [*ignored, signal.SIGWINCH, signal.SIGCHLD, signal.SIGCONT, signal.SIGURG]:
        tool.send_signal(number)

    Path("sent").touch()
    assert tool.wait() == 1  # One sample is too few for a forecast.


# The tool's index of these documents is larger than the command, and mustn't hide its peak.
def test_memory_is_forecast_for_two_million_documents():
    with open("big.txt", "w") as file:
        file.writelines(f"document {n:07}\n" for n in range(2_000_000))

    hoard = "held = b'x' * (4096 * len(sys.stdin.readlines()))"
    options = ["--smallest", "500", "--largest", "32000", "big.txt"]
    report = willitfit(*options, *python(hoard), code=0)
    assert float(re.search(r" 500 .* ([\d.]+) MiB\n", report)[1]) < 25, report

    # The full run would hold 7.6 GiB, and 1 GiB is enough for about 259,000 documents.
    low, high = re.search(r"memory  ([\d.]+) GiB to ([\d.]+) GiB", report).groups()
    assert 3 < float(low) < 7.6 < float(high) < 25, report
    assert "is unlikely to fit in 1.0 GiB" in report, report
    assert 130_000 < biggest_sample(report) < 259_000, report


# The whole corpus takes about a minute.
def test_quick_samples_do_not_promise_that_all_pairs_are_compared_in_time():
    pairs = "{ n[NR] = $1 } END { for (a in n) for (b in n) s += n[a] < n[b] }"
    report = willitfit("--largest", "100", "--deadline", "10s", "n.txt", "awk", pairs, code=0)
    assert float(re.search(r"time .* to ([\d.]+) min\n", report)[1]) > 6, report
    assert QUICK_REMARK in report and "may or may not fit" in report, report
    assert 100 <= biggest_sample(report) <= 3300, report


# The whole corpus needs 1.5 GiB.
def test_quick_samples_do_not_promise_that_a_table_of_all_pairs_fits():
    table = '$n++ while <STDIN>; $t = "x" x (4 * $n * $n)'
    report = willitfit("--largest", "100", "n.txt", "perl", "-e", table, code=0)
    assert float(re.search(r"memory .* to ([\d.]+) GiB\n", report)[1]) > 18, report
    assert QUICK_REMARK in report and "may or may not fit" in report, report
    assert 100 <= biggest_sample(report) <= 4800, report


def test_quick_samples_that_reach_a_quarter_of_the_corpus_can_promise_a_fit():
    report = willitfit("--deadline", "10s", "n.txt", "wc", code=0)
    assert QUICK_REMARK not in report and biggest_sample(report) == 20_000, report


def test_small_samples_that_are_not_quick_can_promise_a_fit():
    slow = "$n++ while <STDIN>; select undef, undef, undef, $n / 300"
    report = willitfit("--largest", "100", "n.txt", "perl", "-e", slow, code=0)
    assert QUICK_REMARK not in report and biggest_sample(report) == 20_000, report


def test_after_a_failure_only_what_completed_is_likely_to_fit():
    for most, completed in [(200, 160), (30, 20)]:
        report = willitfit("n.txt", "awk", f"NR > {most} {{ exit 3 }}", code=1)
        assert f"Biggest sample likely to fit: {completed} documents" in report, report


def test_a_run_that_the_time_limit_stopped_is_not_a_failure():
    stall = 'END { if (NR > 200) system("sleep 5") }'
    report = willitfit("--time-limit", "1s", "n.txt", "awk", stall, code=0)
    assert re.search(r" 320 .* stopped by the time limit", report), report
    assert biggest_sample(report) > 320, report


run_tests(globals(), FILES)
