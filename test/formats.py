#!/usr/bin/env python3
"""Runs the built program on marked files, CSV files and others that it has to divide or refuse."""
import csv
import io
import os
import random
from pathlib import Path

from harness import cats, rows_of_runs, run_tests, willitfit, write_files


def test_a_file_that_is_not_plain_text_is_refused():
    write_files({"wide.txt": "a\0\n\0b\0\n\0"})
    willitfit("wide.txt", "wc", code=2, error="plain")


def test_a_marker_after_a_byte_order_mark_does_not_match():
    write_files({"b.conllu": "\ufeff# newdoc 1\ncat\n\n"})
    willitfit("--starts-with", "# newdoc", "b.conllu", "wc", code=2, error="newdoc")


def test_a_marker_need_not_be_utf8():
    Path("law.txt").write_bytes(b"".join(b"\xa7 %d\ntext\n" % n for n in range(400)))
    output = willitfit("--starts-with", b"\xa7", "law.txt", "cat", code=0)
    assert output.startswith("The corpus has 400 documents")


def test_a_marker_that_no_line_starts_with_is_refused_before_any_run():
    Path("d.conllu").write_text("".join(f"# newdoc {n}\ncat\n\n" for n in range(1, 6)))
    typed = ["#newdoc", "newdoc", r"\section", '<doc id="']
    for marker, shown in [*zip(typed, typed), (b"\xa7", r"\x{a7}")]:
        error = f'willitfit: no line of the corpus starts with "{shown}"\n'
        command = ["--starts-with", marker, "d.conllu", "touch", "ran"]
        assert willitfit(*command, code=2, error=error) == "" and os.listdir() == ["d.conllu"]


def test_every_sample_of_a_csv_file_has_the_header_once():
    Path("t.csv").write_text(cats(400))
    output = willitfit("--csv", "t.csv", "awk", '(NR == 1) != ($0 == "id,text") { exit 3 }', code=0)
    assert output.startswith("The corpus has 400 documents (3.1 KiB).\n")
    rows = rows_of_runs(output)
    assert [row[:3] for row in rows] == [[str(n), str(8 * n), "B"] for n in [6, 12, 24, 48, 100]]


def test_a_sample_of_every_row_is_the_csv_file():
    Path("w.csv").write_bytes(b"\xef\xbb\xbfid,text\r\n\r\n1,cat\r\n2,dog\r\n3,owl")
    output = willitfit("--csv", "--smallest", "3", "w.csv", "cmp", "{sample}", "w.csv", code=0)
    assert output.startswith("The corpus has 3 documents (19 B).\n")


def test_csv_is_refused_before_any_run():
    write_files({"h.csv": "id,text\n\n", "n.txt": "1\n2\n", "texts/a.txt": "one\n"})
    command = ["touch", "ran", "{sample}"]
    willitfit("--csv", "h.csv", *command, code=2, error="documents")
    willitfit("--csv", "--paragraphs", "n.txt", *command, code=2, error="paragraphs")
    willitfit("--csv", "texts", *command, code=2, error="folder")
    assert sorted(os.listdir()) == ["h.csv", "n.txt", "texts"]


def test_a_file_that_ends_inside_quotes_is_refused_before_any_run():
    rows = cats(20).replace("002,cat", '2,"one\ntwo"').replace("011,cat", '11,"never closed')
    Path("u.csv").write_text(rows)
    error = "willitfit: the quoted cell that opens on line 13 is never closed\n"
    assert willitfit("--csv", "u.csv", "touch", "ran", code=2, error=error) == ""
    assert os.listdir() == ["u.csv"]


def test_quoted_speech_is_ordinary_text():
    script = """/^[0-9]/ { rows++ } /"one$/ { open++ } /^two"/ { open-- }
END { if (rows > 100 || open) exit 3 }"""
    for header, separator, first in [
        ("id\ttext", "\t", 'She said "hello," and left.'),
        ('"id;no",text;notes', ",", 'a wink ;" and more'),
    ]:
        cells = {1: first, 300: '"one\ntwo"'}
        rows = [f"{n}{separator}{cells.get(n, 'cat')}\n" for n in range(1, 401)]
        Path("q.csv").write_text(header + "\n" + "".join(rows))
        output = willitfit("--csv", "q.csv", "awk", script, code=0)
        assert output.startswith("The corpus has 400 documents")
        assert [row[0] for row in rows_of_runs(output)] == ["6", "12", "24", "48", "100"]


def test_rows_are_the_ones_that_python_reads():
    def rows_in(text, separator):
        return [row for row in csv.reader(io.StringIO(text), delimiter=separator) if row]

    # A quote is as likely to be stray as to open a cell, and may follow any separator.
    chance = random.Random(1)
    for number, separator in enumerate(",;\t"):
        pieces = ["a", "a", '"', '"', f"a{separator}", "a,", "a;", "a\t", "\n", "\r\n"]
        text = f'id{separator}"the\ntext"\n' + "".join(chance.choices(pieces, k=3000))
        text += 'a"\n'  # This closes any quote that's open.
        Path("q.csv").write_bytes(text.encode())
        header, *rows = rows_in(text, separator)

        options = ["--csv", "--smallest", "1", "--largest", "1", "--split", f"out{number}"]
        willitfit(*options, "q.csv", "true", code=1)
        parts = [path.read_bytes().decode() for path in sorted(Path(f"out{number}").iterdir())]
        assert [rows_in(part, separator) for part in parts] == [[header, row] for row in rows]


run_tests(globals(), files={})
