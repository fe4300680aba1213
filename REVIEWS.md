# Reviews

Each is a record of the program as it was then. What still stands is under Limits in README.md.

## 2027-01-07, of a1c504a

Three bugs were seen in the built program. No code was changed.

### 1. With `--csv`, ordinary quoted speech runs rows together, or cuts one

    printf 'id\ttext\n1\tShe said "hello," and left.\n' > q.tsv
    seq 2 400 | sed 's/$/\tplain text/' >> q.tsv
    willitfit --csv q.tsv cat

- **Right:** 400 documents, which is what Python's `csv` reads. README.md allows tabs, and says that
  each row is one document. No cell here is quoted, and the two quotes even pair up.
- **Seen:** `The corpus has 1 document (5.8 KiB).` The first sample is the whole corpus. There's no
  warning, and the exit code is 0.

The same happens with `"hello,"` in a file of semicolons, and with `;"` in a file of commas. After
such a row, a properly quoted cell is cut:

    printf 'id\ttext\n1\tShe said "hello," and left.\n2\t"one\ntwo"\n3\tend\n' > cut.tsv
    willitfit --csv --smallest 1 --largest 1 --split parts cut.tsv cat

- **Right:** rows 1, 2 and 3, each whole in its own part.
- **Seen:** part-1.tsv has row 1 and ends in `"one`. part-2.tsv has the header and `two"`.

NOTES.md's line on where a quote opens describes this, but SPEC.md and rule 2 forbid it: no document
is cut, or run together with another.

### 2. One long document in the samples makes a corpus "likely to fit" that doesn't

The script keeps 100 kB and spends 0.5 ms for each document, so its cost is plainly linear.

    python3 -c "
    for i in range(1, 4001): print('word ' * 400000 if i == 10 else 'a short note')" > notes.txt
    cat > each.py <<'END'
    import sys, time
    kept = [b'x' * 100000 + line[:1] for line in sys.stdin.buffer]
    time.sleep(len(kept) * 0.0005)
    END
    willitfit --machine-memory 300M --deadline 1.5s --split parts notes.txt python3 each.py

- **Right:** anything but "likely to fit". The full run takes 395 MiB and 2.4 s. The report's own
  table shows memory going from 75 to 109 MiB between 640 and 1,000 documents, of 4,000.
- **Seen:** `109 MiB to 115 MiB`, `715 ms to 758 ms`, and `The whole corpus is likely to fit in 300
  MiB of memory and 1.5 s.` It writes one part, "likely to take at most 758 ms". The best curves
  had missed by 31%, yet the range is 6% wide.

With the long document on line 1,001, 5 seeds of 42 said "likely to fit". NOTES.md says that curves
are fitted to bytes, but not what that can cost. README.md warns only of a huge document *beyond*
the samples, and this one is in them.

### 3. `--starts-with` misses a marker that isn't UTF-8

    for i in $(seq 400); do printf '\xa7 %d\ntext\n' $i; done > law.txt   # § in Latin-1
    willitfit --starts-with $'\xa7' law.txt cat

- **Right:** 400 documents, since 400 lines start with that byte, or else a refusal of the marker.
  The same corpus and marker in UTF-8 give 400.
- **Seen:** `The corpus has 1 document (4.2 KiB).`, with no warning.

### For the owner to decide

Each of these was tried. They follow NOTES.md or README.md, but could hurt a user.
- **Should other kinds of CSV be read, or refused?** A quoted cell with a line break is cut, with no
  warning, if the separator is `|` or a comma and a space, or if a quote in it is written `\"`. Each
  such file of 400 rows had 800 documents.
- **Should a first line of `sep=;`, which Excel accepts, be the whole header?** It is now, so the
  column names become a document, and only the first part has them.
- **Should a carriage return alone end a row?** A CSV file with those old Mac line ends is refused
  with "the corpus has no documents", though Python reads its rows.
- **Should a quote that's never closed get a warning?** One in row 201 of 400 gave 201 documents.
- **Should the report count hidden files?** A folder's parts leave them out, and nothing says so, as
  it does for links. Someone who keeps only the parts would lose them.
- **Should a shell line that names the corpus be refused?** `sh -c 'wc c.txt'` reads all of it in
  every run, so the report isn't about the samples.

### Tried, with nothing wrong

- A linear script's forecast, and its four parts run for real against the memory, deadline and time
  that were promised. Twelve seeds on documents of very uneven length gave no false "likely to fit",
  though two of their memory ranges were wholly above the truth.
- Both limits, a child in its own session, 2,000 children, a flood of errors, `kill 0`, and forked
  workers that rewrite their parent's pages.
- A corpus that's added to, replaced, cut short, edited or removed during the runs. One that's
  reached through a link, `.`, /dev/stdin or a pipe, or that holds `$TMPDIR`.
- Odd file names and command words, including ones that aren't UTF-8, and names of 255 bytes.
- A destination inside the corpus by way of a link, two runs with one destination at once, 21,112
  parts, and a line of 500 MB.

## 2027-01-07, of b8bab76

A second look, at what the review above didn't try. Three more bugs were seen in the built program.
No code was changed, so the three above still stand.

### 1. Workers that are forked by a child process can be left out of the memory

The script starts one stage, which shares its work with seven workers. Each rewrites its own copy of
a table, and holds it for 2 s.

    cat > stage.py <<'END'
    import sys, time, multiprocessing as mp
    table = bytearray(b'x') * (len(sys.stdin.readlines()) * 100_000)
    def work():
        for i in range(0, len(table), 4096): table[i] = 0
        time.sleep(2)
    def stage():
        workers = [mp.Process(target=work) for _ in range(7)]
        for w in workers: w.start()
        work()
        for w in workers: w.join()
    p = mp.Process(target=stage); p.start(); p.join()
    END
    seq 1000 4999 > c.txt
    willitfit --machine-memory 3G c.txt python3 stage.py
    willitfit --smallest 1000 --memory-limit 750M c.txt python3 stage.py

- **Right:** about 880 MiB for 1,000 documents, and 3.4 GiB for all 4,000. Those are the sums of
  `Pss` in /proc for the nine processes, and NOTES.md says that memory is what they hold together.
  So about 3,550 documents fit in 3 GiB, and the second command is stopped (rule 6).
- **Seen:** it varies from run to run. In ten runs of the first command, 1,000 documents measured
  589 to 777 MiB. Two of them named a biggest sample that doesn't fit, of 3,654 and 3,965 documents,
  with a range wholly below the truth, such as `1.7 GiB to 3.0 GiB`. With a limit of 750M, six runs
  in ten completed, at 602 to 748 MiB. There's no warning.

If the last line is just `stage()`, it was measured rightly in three runs. A Python script that forks
recursively, and a Perl one whose children each fork the next, measured as little as 485 and 481 MiB
in place of about 770.

### 2. An extension with `_` or `-` is dropped from the samples and the parts

    seq 400 > train.gold_conll
    willitfit train.gold_conll sh -c 'case $0 in *.gold_conll) ;; *) exit 1;; esac' {sample}
    willitfit --split parts train.gold_conll cat

- **Right:** `sample.gold_conll` and `parts/part-1.gold_conll`. NOTES.md and README.md both promise
  "the corpus's extension", with no exception.
- **Seen:** `sample` and `parts/part-1`. So a script that goes by the extension fails on the first
  sample and gets no forecast, and `parts/*.gold_conll` matches nothing. `.conll-u` and `.de-en` are
  dropped too.

### 3. A corpus is refused if it's reached by a link in `/tmp` or `$TMPDIR`

With any corpus c.txt that's outside /tmp:

    ln -s "$PWD/c.txt" /tmp/corpus.txt
    willitfit /tmp/corpus.txt cat

- **Right:** a forecast, as the same link gives from any other folder. The file can be read, and
  NOTES.md has such a refusal only for a destination.
- **Seen:** `access is denied` and exit code 2, after a line that tells the user to edit
  package.stet. It's the same for a folder, and for `corpora/c.txt` if `corpora` is a link and
  `$TMPDIR` is the working folder, as it may be for someone who takes README.md's advice to name a
  disk.

### For the owner to decide

Each of these was tried. They follow NOTES.md or README.md, but could hurt a user.
- **Should a run count as completed if it left work in the background?** `sh -c 'sleep 5 & sleep 5
  &'`, like a script that forgets `wait`, measured 2 ms and was "likely to fit" in 1 s. Nothing says
  that processes were killed.
- **Should a slow first run be repeated?** A script took 3 s to start the first time, as from a cold
  disk, and then 55 ms for 1,000 documents of 20,000. With `--deadline 2.5s`, the corpus was
  "unlikely to fit" and the biggest sample was 9 documents, though all of it needs about 1 s. After
  such a start, the report also says that samples of up to 2 s "ran too quickly".
- **Should what's kept be as private as the corpus?** A corpus of mode 600 gave a saved sample that
  everyone can read.
- **In a file of tabs, is a row of empty cells blank?** It is now, though Python reads it as a row.
  So it isn't counted, and one that's straight after the header is copied into every part.
- **Should a marker that gives only one document get a warning?** A mistyped one gets none, nor does
  one that follows a byte order mark, as when 400 files from Windows are joined by `cat`. The first
  sample is then the whole corpus.
- **Should an edit to a folder's file be noticed if it keeps the size?** One that was made during
  the runs wasn't, and the parts were written.

### Tried, with nothing wrong

- Forecasts for `sort`, `gzip`, and word counts and lists in awk, Perl and Python, against their
  full runs on 300,000 lines. One time was a little above its range: 1.5 s, for a top of 1.3 s.
- Workers that are all forked by the command itself, in C, Perl and Python. Ones that exit at once
  were measured too low on small samples, but the range held the truth.
- The command's environment, limits and signal masks, which are the user's own apart from the
  variables that begin with `STET_`. Closed standard streams, a full output, and an ignored SIGCHLD.
- Extreme and misspelled values of the options, markers that begin with a dash, and a command with
  its own `--split`, `--help` or `--`.
- A `$TMPDIR` that's relative, empty, missing or a link. Destinations with `..`, `*` or bytes that
  aren't UTF-8. A folder's file that's replaced by a link or a pipe during the runs.
- The program as its own command. When the outer one stops the inner, the inner's sample stays, as
  NOTES.md says of SIGKILL.
- Saving and splitting 50 million lines (62 s and 2.2 GiB). Splitting 200,000 files in one folder
  (13 s) and 40,000 in folders of their own (22 s). 420 files in folders nested 300 deep took 70 s,
  but no real corpus is likely to be that deep.
