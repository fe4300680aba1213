# willitfit

Your script handles a hundred documents nicely. Will it handle two million? `willitfit` runs it on
growing samples of the corpus, under time and memory limits, and fits curves to what it measures. It
then forecasts the full run, and names the biggest sample that's likely to fit the machine. It can
save that sample, or split the corpus into parts of that size. It runs on Linux.

## Trying it

    stet release -o out/willitfit
    seq 2000000 > corpus.txt
    out/willitfit corpus.txt sort -n
    out/willitfit --time-limit 2s --deadline 8h corpus.txt \
      awk '{ n[NR] = $1 } END { for (a in n) for (b in n) s += n[a] < n[b] }' {sample}

The last command compares all pairs, so its report looks something like this:

      documents        text        time      memory
            ...
          1,280     9.3 KiB      162 ms     2.8 MiB
          2,560    18.6 KiB      645 ms     2.8 MiB
          5,120    37.2 KiB      >2.0 s    >2.9 MiB  stopped by the time limit

    Predicting the time for 2,560 documents (18.6 KiB), which was 645 ms:
      curve                          predicted  miss  whole corpus
      constant                            6 ms   98%         2.0 s
      square root                        39 ms   92%         2.0 s
      linear                            138 ms   77%       2.2 min
      n log n                           173 ms   72%       4.6 min
      quadratic                         596 ms    7%      4.4 days  in the forecast
      cubic                              1.4 s  112%    11.5 years
      power law                         736 ms   14%     10.3 days  in the forecast
      quadratic in documents            595 ms    8%      4.4 days  in the forecast
      power law in documents            736 ms   14%     10.3 days  in the forecast
      quadratic in both       595 ms to 596 ms    7%      4.4 days  in the forecast

    ...

    Forecast for the whole corpus, 783 times that sample:
      time    46.4 h to 29.7 days
      memory  2.9 MiB to 597 MiB

    The whole corpus is unlikely to fit in 23.2 GiB of memory and 8.0 h.
    Biggest sample likely to fit: 266,181 documents (1.9 MiB).

## Using it

    willitfit [OPTIONS] CORPUS COMMAND...

**CORPUS** is a folder with one document in each file, or a single file with one on each line.

**COMMAND** is run without a shell, many times, so it should be safe to repeat and shouldn't keep a
cache between runs. `{sample}` stands for the sample's path, which is a folder if the corpus is one.
Without it, the sample is the standard input. The command's output is discarded.

| Option | Meaning | Default |
|-|-|-|
| `--paragraphs` | Blank lines separate the documents in the file | |
| `--starts-with TEXT` | A document begins at each line that starts so, as with `'# newdoc'` | |
| `--csv` | A document is a row, and every sample and part begins with the file's header | |
| `--time-limit TIME` | Stop a run after this long | `60s` |
| `--memory-limit SIZE` | Stop a run that uses more, such as `2G` | half of what's free |
| `--smallest N` | Documents in the first sample | up to 10 |
| `--largest N` | Documents in the last sample | a quarter of the corpus, but at least 100 |
| `--machine-memory SIZE` | The memory that the full run may use | what's free |
| `--deadline TIME` | The time that the full run may take | no limit |
| `--seed N` | Chooses the samples | 1 |
| `--save-sample PATH` | Afterward, write the biggest sample that's likely to fit | |
| `--split FOLDER` | Afterward, write the corpus in parts no bigger than that sample | |

`--starts-with` matches byte for byte, so give the marker in the file's own encoding, as with
`$'\xa7'` for § in Latin-1. If no line starts with it, the corpus is refused.

It exits with 0 after a forecast, whatever that says, or a run of the whole corpus. It exits with 1
if the command failed or too few samples completed, or if it's asked to keep something and no sample
is likely to fit. It exits with 2 for a wrong option, or a corpus, sample or destination that it
can't read or write. Samples are copied to `$TMPDIR`, or else `/tmp`. If that's held in memory, name
a disk.

Only the command's own processes are measured and stopped. So the figures leave out the memory of a
server that it hands work to, as `docker run` does. A mapped file counts as memory, as far as its
pages have been loaded. An unmapped one that's held in RAM, as in /dev/shm or a memfd, doesn't.

## CSV files

    out/willitfit --csv export.csv ./parse {sample}

With `--csv`, the first row that isn't blank is the header, along with any blank lines around it.
Each row after it is one document, even if it has line breaks inside quotes. Every sample, the saved
sample and every part begins with the header, exactly as it is in the file. It's in no count of
documents or bytes, so those files are bigger than the report says by its size. To join the parts
again, take the header off all but the first.

A file has one separator: the first comma, semicolon or tab outside quotes in its row of column
names, or a comma if there's none. The other two are ordinary text. A quote opens only at the start
of a row, or straight after the separator.

A file that ends inside quotes is refused, with the line on which that cell opens. A file with only
a header is refused too, and so is `--csv` with a folder, `--paragraphs` or `--starts-with`. Without
the option, a file is read by lines even if its name ends in .csv.

## Reading the report

Samples double until a run is stopped or fails. Seven curves are fitted to all the completed samples
but the largest. *Predicted* is what each then expects for the largest, and *miss* is how wrong it
was. Every curve within 10 points of the best miss is refitted with the largest sample, and goes
into the forecast. The range covers them all, and widens the further it has to reach. A sample is
*likely to fit* if the top of its range does, or if one at least as big was seen to. Once the
command has failed, no sample larger than the largest completed one is. A run that a limit stopped
isn't a failure.

A script's cost may follow the bytes, the number of documents, or both. So if the documents differ
in length, the curves are also tried *in documents*, and the linear and quadratic ones *in both*.
Those are listed only if they did well. A curve in both predicts a span, since the smaller samples
may not show how the cost divides. Where the samples can't tell them apart, the range covers them
all, so a huge document that no sample has makes it very wide.

A row with `>` is only a lower bound. It can raise the forecast or rule a curve out, but no curve is
fitted to it.

No forecast can see a cost that only begins beyond the samples, such as a document that's far harder
than its size suggests, or a corpus that no longer fits in the disk cache. If the range is too wide,
raise the limits or `--largest`. If the cost leaps from one sample to the next, the range may have
no upper end, and it helps to set `--smallest` beyond the leap.

The samples are *quick* if the largest completed one took less than 0.1 s longer than the smallest.
They can't tell which growth it is, so the tops of both ranges then allow for 10 ms and 0.5 MB that
grow with the square of the text, or of the documents. The report says so if the whole corpus has
over 10 times the text or the documents of that largest sample.

Steep growth can still hide in the noise of a slower script, which is at least 10 ms or 0.5 MB, and
then a range can be far too low. The same goes for growth that's steeper than cubic, and in quick
samples, for growth that's steeper than the square, or a square that's larger than they allow for
but doesn't yet stand out from the noise. So let the largest sample run for seconds.

## Keeping what fits

    out/willitfit --save-sample sample.txt --split parts corpus.txt ./parse {sample}

Both options act after the report, even if the command failed, and run it no further.
`--save-sample` writes the biggest sample just as the command would be given it. `--split` then
writes the whole corpus as `part-1`, `part-2` and so on, with leading zeros where they're needed and
the corpus's extension. Each part takes as many consecutive documents as it can, with no more
documents and no more bytes than the biggest sample. A folder's sample and parts are folders. Here
and in the samples, an extension is kept only if it's made of ASCII letters, digits, `_` and `-`.

    Saved the sample to sample.txt.
    Wrote 12 parts to parts.
    Running the parts one after another is likely to take at most 3.5 h.

The time adds up the tops of the parts' ranges, and is left out if one has no top. `--deadline`
applies to each part, and not to that total. A document with more bytes than the biggest sample gets
a part to itself, which may never finish. So the time is left out then too, and the part is named:

    Too big to be likely to fit: part-07.txt (3.1 MiB).

A destination has to be a new name outside the corpus, in a folder that exists and can be written.
That's checked before any run. It appears only when it's complete, and never replaces anything.

**Parts are judged by their size, and aren't tried.** One whose documents are harder than most may
still not fit. **A script that compares documents won't compare them across parts,** so its results
on the parts may not add up to its result on the corpus.

## Limits

None of these gets a warning, unless it says so.

**The corpus**
- **Other kinds of CSV aren't understood.** A quoted cell with a line break may be cut if the
  separator is `|` or a comma and a space, or if a quote is written `\"`. Export the file again with
  commas and `""`. A first line of `sep=;` is taken for the header, so remove it with `tail -n +2`.
  A file whose lines end in a carriage return alone is refused, so convert it with `tr '\r' '\n'`.
- **A row of tabs alone is a blank line.** It isn't counted, and goes with the row before it.
  Straight after the header, it's copied into every sample and part. To make it a row, write its
  first cell as `""`.
- **A marker that follows a byte order mark is missed,** as when files from Windows are joined by
  `cat`. Remove the marks first.
- **A folder's hidden files and folders are left out** of the count, the samples and the parts.
  Rename them if they're documents, and don't keep the parts as your only copy.
- **An edit to a folder's file isn't noticed if it keeps the size.** Leave the corpus alone until
  the program ends.
- **A corpus that's linked from the temporary folder is refused,** as "access is denied". That's a
  link in `/tmp` or `$TMPDIR` that leads out of it. Give the real path, as `"$(realpath corpus)"`,
  and ignore the advice about package.stet.

**The command**
- **A shell line that names the corpus isn't noticed.** `sh -c 'wc corpus.txt'` reads all of it in
  every run, so the report isn't about the samples. Write `sh -c 'wc "$1"' sh {sample}`.
- **Work that's left in the background is killed** when the command exits, and the run counts as
  completed, so the forecast is too low. End the script with `wait`.
- **A slow first run sets a floor for every forecast.** A run of 2 s or more isn't repeated, so a
  cold start can make the corpus seem not to fit a deadline. Run your script once beforehand.

**The forecast**
- **Memory that grows in steps can end above the range,** as a table of word counts does when it
  doubles. Leave room for a step by giving a lower `--machine-memory`, or raise `--largest`.
- **Steep growth can hide behind a few long documents.** They may be too few to show that a cost
  grows faster than their bytes, or their cost may mask one that's steeper than the square of the
  documents. The range can then be too low. Raise `--largest`, or try them apart from the rest.

**What's kept**
- **It has the permissions of any new file,** even if the corpus is private. To keep it private, run
  `umask 077` first.

## What's proved, and what's tested

Each of these is proved for every input, unless the program panics first. The words in italics say
where a proof stops.

**No document is cut.**
- A single file is divided wherever a line, a paragraph, a marked document or a CSV row begins, and
  nowhere else. A CSV file's first row is its header, and no other file has one. Each byte is in the
  header or in exactly one document.
- No row ends inside a cell that's quoted as a spreadsheet does it, whatever the cell holds. A cell
  that doesn't begin with a quote opens none, whatever else it says.
- A CSV file that ends inside quotes is never accepted. No other is refused for its quotes, and the
  line that's named is the one on which that cell opens.
- A file in which no line starts with the marker is never accepted, and no other is refused for it.
  *That the marker has the bytes that you typed is only tested.*
- What's written for a sample is any header, once, then the chosen documents, whole, in order, and
  nothing else. For a folder, it's the whole of each chosen file, under the same name.
- A document's size is that of its own bytes, without the header.
- *The rows aren't proved to be the ones that your script reads. It's tested that they're the ones
  that Python's `csv` reads, given the same separator.*
- *These rules, and those on parts, suppose that the corpus doesn't change meanwhile. Noticing a
  change, listing a folder's files, and getting the written bytes onto the disk are only tested.*

**Samples are nested.**
- The documents chosen for a sample include those of every smaller sample, and none twice.
- Every run is given a new copy of such a sample, all from one draw. Its row is made from the count
  and the bytes of those very documents, and from what was measured on them.
- *That the draw is spread evenly over the corpus is only tested.*

**A stopped run is only a lower bound.**
- A sample counts as completed only if every repeat did, and it keeps their highest memory.
- Only completed runs supply the measurements that curves are fitted to. An unfinished one changes
  no curve, prediction or miss.
- A range is never below what a run, even a stopped one, used on that sample or a smaller one.

**The forecast covers every good curve.**
- Given four completed samples, all seven curves are tried. Just when the documents differ in
  length, so are those in documents and in both. Each miss comes from predicting the largest
  completed sample from the smaller ones alone.
- A range covers the estimate of every curve whose miss is within 10 points of the best, unless an
  unfinished run has ruled the curve out. That happens only when the run has used more than the
  curve predicts for its sample, by more than the room for error in NOTES.md.
- If one of those curves, refitted, gives at least half of what the largest completed sample used,
  the range is no wider than those curves, their room for error and the allowance for unseen growth
  make it. Otherwise it has no upper end.
- *The fitting itself is only tested. So is how often a range holds the truth: at least 9 times in
  10, for six kinds of simulated growth with 3% noise, at 16 times the largest sample. Those
  documents all have the same length.*
- *That a steady cost for each document and each byte is in the ranges, the biggest sample and the
  parts' time is only tested, without noise, on corpora with a few documents of up to 1 MiB.*
- *That the room for error is never negative is checked on every call.*

**Quick samples leave room for steep growth.**
- From quick samples, a range has no upper end, or its top is above its low end by at least 10 ms or
  0.5 MB times R² − 1, for a sample with R times the text or the documents of the largest completed
  one, whichever is more. From other samples, it's R − 1.
- *That the top then holds the true cost is only tested, without noise, and for a square of up to
  10 ms or 0.5 MB in the largest sample. Turning a sample's bytes and documents into its amount of
  text is only tested too.*

**Nothing that was seen not to fit is said to fit.**
- Once the command has failed, a sample is said to fit only if one at least as big has completed,
  and it's smaller than the one that failed.
- Apart from that, a sample is said to fit if the tops of its ranges do. Otherwise that's only said
  if, for each top that's too high, a completed run on a sample at least as big stayed under the
  machine's memory or the deadline.
- Whatever the curves say, a sample is said to fit if a completed run on one at least as big did,
  unless it or a smaller one was also seen not to.
- The biggest sample is smaller than any on which the command failed, or reached the machine's
  memory or the deadline. It's judged to fit, and with one more document it wouldn't be.
- *That no still larger sample would be judged to fit is only tested. So is the choice between "is
  unlikely to fit" and "may or may not fit".*

**The command is stopped at its limits.**
- It's started as a tree of processes that end together, and the first reading that's over a limit
  is followed by a kill. It counts as completed only if it exits with 0 by itself.
- *Taking the readings, handing them to that check, how often that's done, and that every process
  then dies are only tested. So is that every process counts, whichever started it, and that shared
  pages count once.*

**Every document is in exactly one part, and the parts are no bigger than the sample.**
- The parts follow one another from the first document to the last. Each has as many as it can, with
  no more documents or bytes than the biggest sample, unless it's a single document.
- A single file's part is read as any header, and then from the start of its first document to the
  end of its last. With the header once, those bytes add up to the file.
- A folder's parts have each of its documents once, under the same name. Hidden files and folders,
  links and special files aren't documents, so they're in no part.
- The parts' times are added up only if none has more bytes than the biggest sample.
- The saved sample is read as the command's samples are, from the biggest sample's documents.
- *The proofs say which bytes are read for a part or the saved sample. That the reading is done, and
  that the bytes reach the destination, are only tested. So are the order of the parts' names,
  printing a line for each document that's too big, and adding up the time.*

**A destination is complete or absent, and replaces nothing.**
- Every save begins with a check of its place, and asks the library to replace nothing.
- *The check itself is only tested. So is that the library keeps its word, when something turns up,
  the disk fills, a signal comes or the power fails.*

**The corpus is left alone, and samples are removed.**
- Apart from saving a destination, the program writes files only for a sample, in a folder that it
  has just made. It removes only such folders, and changes permissions only in them. Whether a run
  returns or fails, it then tries to remove that folder.
- *That the removal succeeds, and that a signal leads to it, are only tested. The tests send every
  signal that can be caught and would end the program. NOTES.md lists those that can't be caught,
  which may leave a sample behind. Nothing limits what the command itself writes.*

Three jobs around these rules are only tested: reading the command line, passing a job and its
measurement between the program's two processes, and printing the report. So it isn't proved that
the report shows the ranges and the verdict that were worked out.

test/real_runs.py tries limits and signals on real processes, test/formats.py tries markers and CSV
rows, and test/keeping.py tries destinations on a real disk. slow/large_folder.sh interrupts a run
on a sample of 700,000 files, and slow/large_split.sh a split of as many.
