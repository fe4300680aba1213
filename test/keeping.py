#!/usr/bin/env python3
"""Runs the built program with --save-sample and --split, on a real disk and with signals."""
import os
import re
import resource
import signal
import subprocess
import sys
import time
from pathlib import Path

from harness import cats, rows_of_runs, run_tests, willitfit, write_files

NUMBERS = [f"{n:04}\n" for n in range(1, 1001)]
TEXTS = {
    "a/1.txt": "uno.\n",
    "a/2.txt": "dos.\n",
    "a/3.txt": "tres\n",
    "a.txt": "four\n",
    "b.txt": "five\n",
    ".hidden": "none\n",
}
BOTH = ["--save-sample", "keep", "--split", "parts"]
TWO_RUNS = ["--smallest", "2", "--largest", "4"]
ONE_RUN = ["--smallest", "100", "--largest", "100"]


def after_report(output):
    return output.partition("Biggest sample likely to fit: ")[2].splitlines()


def files_in(folder):
    files = (path for path in Path(folder).rglob("*") if path.is_file())
    return {str(path.relative_to(folder)): path.read_text() for path in files}


def new_names():
    return sorted(set(os.listdir()) - {"n.txt", "texts"})


def test_both_options_write_after_a_failure():
    options = ["--save-sample", "keep.txt", "--split", "parts", "n.txt"]
    script = 'NR > 200 { exit 3 } { text = text $0 "\\n" } END { printf "%s", text > "given-" NR }'
    *lines, on_time = after_report(willitfit(*options, "awk", script, code=1))
    assert lines == [
        "160 documents (800 B).",
        "Saved the sample to keep.txt.",
        "Wrote 7 parts to parts.",
    ]
    pattern = r"Running the parts one after another is likely to take at most [\d.]+ m?s\."
    assert re.fullmatch(pattern, on_time), on_time
    assert Path("keep.txt").read_text() == Path("given-160").read_text()
    assert len(set(Path("keep.txt").read_text().splitlines())) == 160
    parts = {f"part-{n + 1}.txt": "".join(NUMBERS[160 * n :][:160]) for n in range(7)}
    assert files_in("parts") == parts

    willitfit("--split", "parts", "n.txt", "touch", "ran", code=2, error="exists")
    assert not Path("ran").exists() and files_in("parts") == parts


def test_a_document_that_is_too_big_gets_a_part_to_itself():
    lines = NUMBERS[:54] + ["x" * 499 + "\n"] + NUMBERS[55:100]
    Path("m.txt").write_text("".join(lines))
    options = ["--split", "out", "--smallest", "10", "--largest", "20", "m.txt"]
    assert after_report(willitfit(*options, "awk", "NR > 10 { exit 3 }", code=1)) == [
        "10 documents (50 B).",
        "Wrote 12 parts to out.",
        "Too big to be likely to fit: part-07.txt (500 B).",
    ]
    parts = files_in("out")
    assert parts["part-06.txt"] == "".join(lines[50:54]) and parts["part-07.txt"] == lines[54]
    assert parts["part-12.txt"] == "".join(lines[95:])


def test_there_is_no_line_on_time_if_a_part_is_too_big():
    Path("o.txt").write_text("".join(NUMBERS[:554] + ["x" * 1999 + "\n"] + NUMBERS[555:]))
    output = willitfit("--split", "out", "o.txt", "awk", "NR > 100 { exit 3 }", code=1)
    assert after_report(output) == [
        "80 documents (400 B).",
        "Wrote 14 parts to out.",
        "Too big to be likely to fit: part-08.txt (2.0 KiB).",
    ]


def test_a_corpus_that_fits_is_one_part():
    text = "\nThe cat sat.\nIt purred.\n\n\nA dog ran.\n\nThe end"
    Path("p.txt").write_text(text)
    output = willitfit("--paragraphs", "--split", "one", "p.txt", "wc", code=0)
    assert after_report(output)[1:] == ["Wrote 1 part to one."]
    assert files_in("one") == {"part-1.txt": text}


def test_one_long_document_hides_no_cost():
    Path("notes.txt").write_text("a\n" * 9 + "word " * 6000 + "\n" + "a\n" * 390)
    for number, kept in enumerate(['$_ . "x" x 500000', '$_ x 2000']):
        command = ["notes.txt", "perl", "-ne", f"push @kept, {kept}"]
        full_run = willitfit("--smallest", "400", *command, code=0)
        truth = float(re.search(r"memory  ([\d.]+) MiB", full_run)[1])

        output = willitfit("--split", f"out{number}", *command, memory="150M", code=0)
        low, high, unit = re.search(r"memory  ([\d.]+) MiB to ([\d.]+) ([MG])iB", output).groups()
        assert float(low) <= truth <= float(high) * (1024 if unit == "G" else 1), (truth, output)
        if truth > 150:
            assert "corpus is likely" not in output and len(files_in(f"out{number}")) >= 2, output


def test_samples_and_parts_keep_an_extension_with_an_underscore():
    text = "".join(f"{n}\n" for n in range(1, 21))
    Path("train.gold_conll").write_text(text)
    script = "case $1 in */sample.gold_conll) ;; *) exit 3;; esac"
    willitfit("--split", "boxes", "train.gold_conll", "sh", "-c", script, "sh", "{sample}", code=0)
    assert files_in("boxes") == {"part-1.gold_conll": text}


def test_the_text_before_the_first_marker_is_a_document_of_the_first_part():
    documents = ["# columns id w\n\n"] + [f"# newdoc {n}\ncat\n\n" for n in range(1, 6)]
    write_files({"d.conllu": "".join(documents)})
    options = ["--starts-with", "# newdoc", *TWO_RUNS, "--split", "marked", "d.conllu"]
    output = willitfit(*options, "awk", "/^# / && ++n > 2 { exit 3 }", code=1)
    assert output.startswith("The corpus has 6 documents (96 B).\n")
    assert after_report(output) == ["2 documents (32 B).", "Wrote 3 parts to marked."]
    parts = {f"part-{n + 1}.conllu": "".join(documents[2 * n :][:2]) for n in range(3)}
    assert files_in("marked") == parts


def test_each_part_has_the_whole_of_a_header_of_several_lines():
    header, rows = '\ufeffid;"the\ntext"\n\n', [f'{n};"a,\nb."\n' for n in range(1, 6)]
    write_files({"s.csv": header + "".join(rows)})
    options = ["--csv", *TWO_RUNS, "--split", "rows", "s.csv"]
    output = willitfit(*options, "awk", "/^[0-9]/ && ++n > 2 { exit 3 }", code=1)
    assert output.startswith("The corpus has 5 documents (50 B).\n")
    assert after_report(output) == ["2 documents (20 B).", "Wrote 3 parts to rows."]
    parts = {f"part-{n + 1}.csv": header + "".join(rows[2 * n :][:2]) for n in range(3)}
    assert files_in("rows") == parts


def test_what_is_kept_of_a_csv_file_begins_with_the_header():
    Path("s.csv").write_text(cats(25))
    options = ["--csv", "--smallest", "10", "--largest", "20", "--save-sample", "keep.csv"]
    output = willitfit(*options, "--split", "parts", "s.csv", "awk", "NR > 11 { exit 3 }", code=1)
    assert after_report(output) == [
        "10 documents (80 B).",
        "Saved the sample to keep.csv.",
        "Wrote 3 parts to parts.",
    ]
    header, *rows = cats(25).splitlines(keepends=True)
    first, *kept = Path("keep.csv").read_text().splitlines(keepends=True)
    assert first == header and len(kept) == 10 and kept == [row for row in rows if row in kept]
    parts = {f"part-{n + 1}.csv": header + "".join(rows[10 * n :][:10]) for n in range(3)}
    assert files_in("parts") == parts

    output = willitfit("--smallest", "26", "s.csv", "cmp", "{sample}", "s.csv", code=0)
    assert output.startswith("The corpus has 26 documents")


def test_a_script_reads_two_million_rows_by_column_name():
    Path("big.csv").write_text("id,text\n" + '1,"one\n""two"""\n' * 2_000_000)
    script = """import csv, sys
assert {row["text"] for row in csv.DictReader(sys.stdin)} == {'one\\n"two"'}"""
    options = ["--csv", "--smallest", "1000", "--largest", "8000", "--split", "parts", "big.csv"]
    output = willitfit(*options, sys.executable, "-c", script, code=0)
    assert output.startswith("The corpus has 2,000,000 documents (30.5 MiB).\n")
    first, *others = (text for _, text in sorted(files_in("parts").items()))
    assert all(text.startswith("id,text\n1,") for text in others)
    assert first + "".join(text[8:] for text in others) == Path("big.csv").read_text()


def test_the_parts_of_a_folder_are_folders():
    options = ["--split", "boxes", *TWO_RUNS, "texts"]
    script = 'test $(find "$1" -type f | wc -l) -le 2'
    output = willitfit(*options, "sh", "-c", script, "sh", "{sample}", code=1)
    assert after_report(output)[1:] == ["Wrote 3 parts to boxes."]
    places = {"a/1.txt": 1, "a/2.txt": 1, "a/3.txt": 2, "a.txt": 2, "b.txt": 3}
    assert files_in("boxes") == {f"part-{n}/{name}": TEXTS[name] for name, n in places.items()}


def test_the_saved_sample_of_a_folder_is_the_one_that_its_seed_gives_again():
    places = ["", "", "a/", "a/", "a/b/", "a/b/", "c/", "c/"]
    write_files({f"all/{place}{n}.txt": f"no{n}\n" for n, place in enumerate(places, 1)})
    write_files({"all/.notes": "hidden\n", "all/.git/config": "hidden\n"})
    options = ["--seed", "7", *TWO_RUNS, "--save-sample", "kept", "all"]
    script = 'test $(find "$1" -type f | wc -l) -le 2'
    output = willitfit(*options, "sh", "-c", script, "sh", "{sample}", code=1)
    assert output.startswith("The corpus has 8 documents (32 B).\n")
    assert after_report(output) == ["2 documents (8 B).", "Saved the sample to kept."]

    options = ["--seed", "7", "--smallest", "2", "all"]
    script = 'case $(find "$1" -type f | wc -l) in 2) diff -r "$1" kept;; 4|8) ;; *) exit 3;; esac'
    output = willitfit(*options, "sh", "-c", script, "sh", "{sample}", code=0)
    assert [row[0] for row in rows_of_runs(output)] == ["2", "4", "8"]


def test_any_name_that_linux_accepts_is_kept():
    odd = [b"caf\xe9/\xff", b"new\nline", b"back\\slash", b"x" * 255, b"d/" * 200 + b"deep"]
    for name in map(os.fsdecode, odd):
        Path("texts", name).parent.mkdir(parents=True, exist_ok=True)
        Path("texts", name).write_text("odd")

    willitfit("--save-sample", "keep/", "--split", "parts/", "texts", "ls", "{sample}", code=0)
    documents = {name: text for name, text in files_in("texts").items() if name != ".hidden"}
    assert files_in("keep") == files_in("parts/part-1") == documents and len(documents) == 10


def test_nothing_is_written_if_no_sample_fits():
    output = willitfit(*BOTH, "n.txt", "wc", memory="1K", code=1)
    assert output.endswith(": none.\nNothing was written, since no sample is likely to fit.\n")
    assert new_names() == []


def test_a_destination_is_refused_before_any_run():
    os.mkdir("empty")
    os.mkdir("locked", 0o555)
    os.symlink("nowhere", "broken")
    os.symlink("texts/a", "inward")
    os.symlink(".", "here")
    before = new_names()
    refusals = {
        "empty": "exists",
        "broken": "exists",
        "missing/out": "doesn't exist",
        "locked/out": "denied",
        "texts/a/kept": "corpus",
        "inward/kept": "corpus",
    }
    command = ["texts", "touch", "ran", "{sample}"]
    for place, error in refusals.items():
        for option in ["--save-sample", "--split"]:
            assert willitfit(option, place, *command, code=2, error=error) == ""

    willitfit("--save-sample", "locked/out", "n.txt", "touch", "ran", code=2, error="denied")
    willitfit("--save-sample", "out", "--split", "here/out/", *command, code=2, error="both")
    assert new_names() == before and files_in("texts") == TEXTS


def test_what_turns_up_during_the_runs_is_not_replaced():
    willitfit(*BOTH, *ONE_RUN, "n.txt", "mkdir", "-p", "parts", code=2, error="exists")
    assert new_names() == ["keep", "parts"] and os.listdir("parts") == []


def test_a_folder_that_gains_a_file_is_not_split():
    options = ["--split", "parts", "texts"]
    willitfit(*options, "touch", "texts/late", "{sample}", code=2, error="changed")
    assert new_names() == []


def test_a_write_that_fails_leaves_nothing():
    def limit_files():
        resource.setrlimit(resource.RLIMIT_FSIZE, (1000, 1000))

    for option in ["--save-sample", "--split"]:
        options = [option, "out", "--largest", "100", "n.txt"]
        willitfit(*options, "true", code=2, error="out", before_start=limit_files)
        assert new_names() == []


def start_and_catch_writing(option, before_start=None):
    """Returns the tool, paused while it writes `out` from a corpus of a million lines."""
    Path("n.txt").write_text("".join(NUMBERS) * 1000)
    largest = "100" if option == "--split" else "1000000"
    options = [option, "out", "--smallest", largest, "--largest", largest, "n.txt"]
    command = [os.environ["PROGRAM"], *options, "true"]
    tool = subprocess.Popen(command, stdout=subprocess.PIPE, text=True, preexec_fn=before_start)
    assert any(line.startswith("Biggest sample") for line in tool.stdout)
    while not new_names():
        assert tool.poll() is None
        time.sleep(0.001)

    tool.send_signal(signal.SIGSTOP)
    assert not Path("out").exists()
    return tool


def test_a_signal_leaves_nothing_of_an_unfinished_destination():
    for option in ["--save-sample", "--split"]:
        for number in [signal.SIGINT, signal.SIGTERM]:
            tool = start_and_catch_writing(option, lambda: signal.signal(number, signal.SIG_DFL))
            tool.send_signal(number)
            tool.send_signal(signal.SIGCONT)
            assert tool.wait() == -number and new_names() == [], (option, number)


def test_what_turns_up_during_the_writing_is_not_replaced():
    for option in ["--save-sample", "--split"]:
        tool = start_and_catch_writing(option)
        os.mkdir("out") if option == "--split" else Path("out").touch()
        mine = os.stat("out")
        tool.send_signal(signal.SIGCONT)
        assert tool.wait() == 2 and new_names() == ["out"] and os.stat("out") == mine
        os.rmdir("out") if option == "--split" else os.remove("out")


def test_the_next_run_removes_what_a_kill_left():
    for option in ["--save-sample", "--split"]:
        tool = start_and_catch_writing(option)
        tool.kill()
        tool.wait()
        assert [name[0] for name in new_names()] == ["."]
        willitfit(option, "out", *ONE_RUN, "n.txt", "false", code=1)
        assert new_names() == []


FILES = {"n.txt": "".join(NUMBERS), **{f"texts/{name}": text for name, text in TEXTS.items()}}
run_tests(globals(), FILES)
