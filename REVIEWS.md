# Reviews

## 2027-01-07, of a1c504a

Three bugs were seen in the built program. No code was changed.

### 1. With `--csv`, ordinary quoted speech runs rows together, or cuts one

    printf 'id\ttext\n1\tShe said "hello," and left.\n' > q.tsv
    seq 2 400 | sed 's/$/\tplain text/' >> q.tsv
    willitfit --csv q.tsv cat

- **Right:** 400 documents, which is what Python's `csv` reads. README.md allows tabs, and says that
  each row is one document. No cell here is quoted, and the two quotes even pair up.
- **Seen:** `The corpus has 1 document (5.8 KiB).` The first sample is the whole corpus. There's no
  warning, and the exit code is 0.

The same happens with `"hello,"` in a file of semicolons, and with `;"` in a file of commas. After
such a row, a properly quoted cell is cut:

    printf 'id\ttext\n1\tShe said "hello," and left.\n2\t"one\ntwo"\n3\tend\n' > cut.tsv
    willitfit --csv --smallest 1 --largest 1 --split parts cut.tsv cat

- **Right:** rows 1, 2 and 3, each whole in its own part.
- **Seen:** part-1.tsv has row 1 and ends in `"one`. part-2.tsv has the header and `two"`.

NOTES.md's line on where a quote opens describes this, but SPEC.md and rule 2 forbid it: no document
is cut, or run together with another.

### 2. One long document in the samples makes a corpus "likely to fit" that doesn't

The script keeps 100 kB and spends 0.5 ms for each document, so its cost is plainly linear.

    python3 -c "
    for i in range(1, 4001): print('word ' * 400000 if i == 10 else 'a short note')" > notes.txt
    cat > each.py <<'END'
    import sys, time
    kept = [b'x' * 100000 + line[:1] for line in sys.stdin.buffer]
    time.sleep(len(kept) * 0.0005)
    END
    willitfit --machine-memory 300M --deadline 1.5s --split parts notes.txt python3 each.py

- **Right:** anything but "likely to fit". The full run takes 395 MiB and 2.4 s. The report's own
  table shows memory going from 75 to 109 MiB between 640 and 1,000 documents, of 4,000.
- **Seen:** `109 MiB to 115 MiB`, `715 ms to 758 ms`, and `The whole corpus is likely to fit in 300
  MiB of memory and 1.5 s.` It writes one part, "likely to take at most 758 ms". The best curves
  had missed by 31%, yet the range is 6% wide.

With the long document on line 1,001, 5 seeds of 42 said "likely to fit". NOTES.md says that curves
are fitted to bytes, but not what that can cost. README.md warns only of a huge document *beyond*
the samples, and this one is in them.

### 3. `--starts-with` misses a marker that isn't UTF-8

    for i in $(seq 400); do printf '\xa7 %d\ntext\n' $i; done > law.txt   # § in Latin-1
    willitfit --starts-with $'\xa7' law.txt cat

- **Right:** 400 documents, since 400 lines start with that byte, or else a refusal of the marker.
  The same corpus and marker in UTF-8 give 400.
- **Seen:** `The corpus has 1 document (4.2 KiB).`, with no warning.

### For the owner to decide

Each of these was tried. They follow NOTES.md or README.md, but could hurt a user.
- **Should other kinds of CSV be read, or refused?** A quoted cell with a line break is cut, with no
  warning, if the separator is `|` or a comma and a space, or if a quote in it is written `\"`. Each
  such file of 400 rows had 800 documents.
- **Should a first line of `sep=;`, which Excel accepts, be the whole header?** It is now, so the
  column names become a document, and only the first part has them.
- **Should a carriage return alone end a row?** A CSV file with those old Mac line ends is refused
  with "the corpus has no documents", though Python reads its rows.
- **Should a quote that's never closed get a warning?** One in row 201 of 400 gave 201 documents.
- **Should the report count hidden files?** A folder's parts leave them out, and nothing says so, as
  it does for links. Someone who keeps only the parts would lose them.
- **Should a shell line that names the corpus be refused?** `sh -c 'wc c.txt'` reads all of it in
  every run, so the report isn't about the samples.

### Tried, with nothing wrong

- A linear script's forecast, and its four parts run for real against the memory, deadline and time
  that were promised. Twelve seeds on documents of very uneven length gave no false "likely to fit",
  though two of their memory ranges were wholly above the truth.
- Both limits, a child in its own session, 2,000 children, a flood of errors, `kill 0`, and forked
  workers that rewrite their parent's pages.
- A corpus that's added to, replaced, cut short, edited or removed during the runs. One that's
  reached through a link, `.`, /dev/stdin or a pipe, or that holds `$TMPDIR`.
- Odd file names and command words, including ones that aren't UTF-8, and names of 255 bytes.
- A destination inside the corpus by way of a link, two runs with one destination at once, 21,112
  parts, and a line of 500 MB.
