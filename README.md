# willitfit

Your script handles a hundred documents nicely. Will it handle two million? `willitfit` runs it on
growing samples of your corpus, and forecasts the time and memory of the full run. It names the
biggest sample that's likely to fit your machine, and can split the corpus into parts of that size.
It runs on Linux.

Start with the example, and read [Limits](#limits) before you rely on a forecast.

## An example

Build the program in this folder, and move to an empty one.

    stet release -o out/willitfit
    PATH=$PWD/out:$PATH
    cd "$(mktemp -d)"

Make a corpus with a document on each line, and a script that compares every pair of them. Then ask
whether the full run would end in 3 seconds, and for parts that would.

    seq 100000 > corpus.txt
    echo '{ n[NR] = $1 } END { for (a in n) for (b in n) s += n[a] < n[b]; print s }' > pairs.awk
    willitfit --time-limit 2s --deadline 3s --split parts corpus.txt awk -f pairs.awk {sample}

The report comes in about ten seconds. It's shortened here, and your figures will differ.

      documents        text        time      memory
            ...
          2,560    14.7 KiB      386 ms     2.8 MiB
          5,120    29.4 KiB       1.7 s     2.9 MiB
         10,240    58.9 KiB      >2.0 s    >3.6 MiB  stopped by the time limit

    Predicting the time for 5,120 documents (29.4 KiB), which was 1.7 s:
      curve                   predicted  miss  whole corpus
      ...
      linear                     270 ms   83%         6.0 s
      quadratic                   1.5 s    8%      10.1 min  in the forecast
      power law                   1.5 s    7%      11.7 min  in the forecast
      ...

    Forecast for the whole corpus, 19.5 times that sample:
      time    6.4 min to 18.4 min
      memory  3.6 MiB to 15.3 MiB

    The whole corpus is unlikely to fit in 23.1 GiB of memory and 3.0 s.
    Biggest sample likely to fit: 6,596 documents (37.9 KiB).
    Wrote 16 parts to parts.
    Running the parts one after another is likely to take at most 45.5 s.

The samples double until a run is stopped or fails. A row with `>` is only a lower bound. Each curve
predicts the largest completed sample from the smaller ones, and *miss* is how wrong it was. The
forecast covers every curve within 10 points of the best miss. A sample is *likely to fit* if the
top of its range does, or if one at least as big was seen to. If a range is too wide, raise the
limits or `--largest`.

Now run the script on the parts.

    for part in parts/*; do awk -f pairs.awk "$part"; done

## Running it on your own corpus

    willitfit [OPTIONS] CORPUS COMMAND...

**CORPUS** is a folder with one document in each file, or a single file with one on each line.

**COMMAND** is run many times, without a shell, and its output is discarded. `{sample}` stands for
the sample's path, which is a folder if the corpus is one. Without it, the sample is the standard
input.

| Option | Meaning | Default |
|-|-|-|
| `--paragraphs` | Blank lines separate the documents in the file | |
| `--starts-with TEXT` | A document begins at each line that starts so, as with `'# newdoc'` | |
| `--csv` | A document is a row, and every sample and part begins with the file's header | |
| `--time-limit TIME` | Stop a run after this long | `60s` |
| `--memory-limit SIZE` | Stop a run that uses more, such as `2G` | half of what's free |
| `--smallest N` | Documents in the first sample | up to 10 |
| `--largest N` | Documents in the last sample | a quarter of the corpus, but at least 100 |
| `--machine-memory SIZE` | The memory that the full run, or each part, may use | what's free |
| `--deadline TIME` | The time that the full run, or each part, may take | no limit |
| `--seed N` | Chooses the samples | 1 |
| `--save-sample PATH` | Afterward, write the biggest sample that's likely to fit | |
| `--split FOLDER` | Afterward, write the corpus in parts no bigger than that sample | |

The place that you give `--save-sample` or `--split` has to be a new name outside the corpus, in a
folder that exists and can be written.

A CSV file needs `--csv`, whatever its name, and may use commas, semicolons or tabs. To join its
parts again, take the header off all but the first.

    (echo id,text; seq -f '%g,"a cat, a dog"' 1000) > export.csv
    willitfit --csv --save-sample sample.csv export.csv sort {sample}

The exit code is 0 after a forecast, whatever that says, or a run of the whole corpus. It's 1 if the
command failed, if too few samples completed, or if you ask to keep something and no sample is
likely to fit. It's 2 for a wrong option, or a corpus, sample or destination that can't be read or
written. NOTES.md has the finer rules.

## What's proved, and what's only tested

Each rule is proved for every input, unless the program panics first. The words in italics say where
its proof stops.

**No document is cut.** A file is divided just where its documents begin, and each byte is in one of
them or in a CSV file's header. No row ends inside a cell that's quoted as a spreadsheet does it,
and no other cell opens a quote. A file that ends inside quotes, or in which no line starts with the
marker, is never accepted, and no other is refused for that. A sample is any header, once, and then
the chosen documents, whole and in order.
*This rule and the one on parts suppose that the corpus doesn't change meanwhile. Noticing a change,
listing a folder, getting bytes onto the disk and keeping the marker's bytes as you typed them are
only tested. So is that the rows are the ones that your script reads, for which the tests use
Python's `csv` with the same separator.*

**Samples are nested.** Each has the documents of every smaller one, and none twice. Every run gets
a new copy, and its row is about those very documents.
*That they're spread evenly over the corpus is only tested.*

**A stopped run is only a lower bound.** A sample counts as completed only if every repeat did, and
only completed ones are fitted. A range is never below what any run used on that sample or a smaller
one.

**The forecast covers every good curve.** Given four completed samples, seven curves are tested on
the largest from the smaller ones alone, and more if the documents differ in length. A range covers
each that's within 10 points of the best miss, unless an unfinished run has outgrown its room for
error. It's no wider than those curves, that room and the allowance below make it. But it has no top
if none of them comes near the largest completed sample.
*That the room is never negative is checked on every call. The fitting is only tested, and so is
that a range holds the truth. It does so at least 9 times in 10 at 16 times the largest sample, for
six kinds of simulated growth with 3% noise and documents of one length. A steady cost for each
document and each byte is tested without noise, in the ranges, the biggest sample and the parts'
time, with a few documents of up to 1 MiB.*

**A range allows for growth that the samples couldn't show.** Say that a sample has R times the text
or the documents of the largest completed one, whichever is more. Any top is then above the low end
by at least 10 ms or 0.5 MB times R − 1. That becomes R² − 1 if the samples are *quick*, which means
that the largest completed one took less than 0.1 s longer than the smallest.
*That the top then holds the true cost is only tested, without noise, for a square of up to 10 ms or
0.5 MB in the largest sample. So is working out a sample's amount of text.*

**Nothing that was seen not to fit is said to fit.** A sample is said to fit only if, for memory and
for any deadline, the top of its range does or a completed run at least as big did. It always is if
both tops do, or if such a run did, unless it or a smaller one was seen not to. But after a failure,
one at least as big has to have completed. The biggest sample is smaller than any that was seen not
to fit, and with one more document it wouldn't be said to fit.
*That no still larger sample would be is only tested. So is the choice between "is unlikely to fit"
and "may or may not fit".*

**The command is stopped at its limits.** Its processes are started so that they end together, and
the first reading that's over a limit is followed by a kill. It counts as completed only if it exits
with 0 by itself.
*Taking the readings, handing them to that check, how often that's done, and that every process then
dies are only tested. So is that every process counts, and that shared pages count once.*

**Every document is in exactly one part.** The parts follow one another, and each has as many
documents as it can, with no more documents or bytes than the biggest sample, unless it's a single
document. Their times are added up only if none is too big. The saved sample is read just as the
command's samples are.
*The proofs say which bytes are read for a part or the saved sample. That the reading is done, and
that the bytes reach the destination, are only tested. So are the order of the parts' names, naming
each part that's too big, and adding up the time.*

**Every save checks its place, and asks the library to replace nothing.**
*The check itself is only tested. So is that the destination is then complete or absent, when
something turns up, the disk fills, a signal comes or the power fails.*

**The corpus is left alone.** Apart from what you ask to keep, the program writes, unlocks and
removes only the folders that it makes for samples. It tries to remove each, however the run ends.
*That the removal succeeds, and that each signal that can be caught leads to it, are only tested.
Nothing limits what the command itself writes.*

*Reading the command line, passing a job and its measurement between the program's two processes,
and printing the report are only tested. So it isn't proved that the report shows the ranges and the
verdict that were worked out.*

`stet prove` checks the proofs. `stet test --scripts` runs the tests, with those in test/ that use
real processes and a real disk. The two scripts in slow/ interrupt work on 700,000 files, and are
run by hand.

## Limits

None of these gets a warning, unless it says so.

**The forecast**
- **A cost that only begins beyond the samples can't be seen,** such as a document that's far harder
  than its size suggests, or a corpus that no longer fits in the disk cache.
- **Steep growth can hide in the noise,** which is at least 10 ms or 0.5 MB, and a range can then be
  far too low. The same goes for growth that's steeper than cubic, or in quick samples than the
  square. Even a square of up to 40 ms or 2 MB can hide in those, and leave the top at a quarter of
  the truth. So let the largest sample run for seconds.
- **Steep growth can hide behind a few long documents.** They may be too few to show that a cost
  grows faster than their bytes, or may mask one that's steeper than the square of the documents.
  Raise `--largest`, or try them apart from the rest.
- **A huge document that no sample has makes the range very wide,** since the samples can't tell a
  cost for each document from one for each byte.
- **Memory that grows in steps can end above the range,** as a table does when it doubles. Give a
  lower `--machine-memory`, or raise `--largest`.
- **A leap in cost can leave the range with no upper end,** as the report then says. Set
  `--smallest` beyond the leap.

**The command**
- **It has to be safe to repeat,** and shouldn't keep a cache between runs.
- **Only its own processes are measured and stopped.** That leaves out a server that it hands work
  to, as `docker run` does.
- **A mapped file counts as memory,** as far as its pages have been loaded. An unmapped one that's
  held in RAM, as in /dev/shm or a memfd, doesn't, even against the limit.
- **A shell line that names the corpus isn't noticed.** `sh -c 'wc corpus.txt'` reads all of it in
  every run. Write `sh -c 'wc "$1"' sh {sample}`.
- **Work that's left in the background is killed** when the command exits, and the run counts as
  completed, so the forecast is too low. End the script with `wait`.
- **A slow first run sets a floor for every forecast,** since a run of 2 s or more isn't repeated.
  Run your script once beforehand.

**The corpus**
- **Other kinds of CSV aren't understood.** A quoted cell with a line break may be cut if the
  separator is `|` or a comma and a space, or if a quote is written `\"`. Export the file again with
  commas and `""`. A first line of `sep=;` is taken for the header, so remove it with `tail -n +2`.
  A file whose lines end in a carriage return alone is refused, so convert it with `tr '\r' '\n'`.
- **A row of tabs alone is a blank line.** It isn't counted, and goes with the row or the header
  before it. To make it a row, write its first cell as `""`.
- **A marker matches byte for byte,** so give it in the file's own encoding, as with `$'\xa7'` for §
  in Latin-1.
- **A marker that follows a byte order mark is missed,** even on the first line, as when files from
  Windows are joined by `cat`. Remove the marks first.
- **A folder's hidden files and folders are left out** of the count, the samples and the parts. So
  are links and special files, which the report does count. Rename hidden documents, and don't keep
  the parts as your only copy.
- **An edit to a folder's file isn't noticed if it keeps the size.** Leave the corpus alone until
  the program ends.
- **A corpus is refused, as "access is denied", if a link in `/tmp` or `$TMPDIR` leads out to it.**
  Give its real path, as `"$(realpath corpus)"`, and ignore the advice about package.stet.

**Samples and parts**
- **Samples are copied to `$TMPDIR`, or else `/tmp`.** If that's held in memory, name a disk. A
  signal that can't be caught, such as SIGKILL, may leave a sample there.
- **The corpus's extension is kept only if it's made of ASCII letters, digits, `_` and `-`.**
- **A CSV file's header is in no count,** so its samples and parts are that much bigger than the
  report says.
- **Parts are judged by their size, and aren't tried.** One whose documents are harder than most may
  still not fit.
- **A document that's bigger than the biggest sample gets a part to itself,** which may never
  finish. The report names that part, and gives no total time.
- **A script that compares documents won't compare them across parts.** So its results on the parts
  may not add up to its result on the corpus, and in the example they don't.
- **What's kept has the permissions of any new file,** even if the corpus is private. To keep it
  private, run `umask 077` first.
