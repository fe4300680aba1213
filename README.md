# willitfit

Your script handles a hundred documents nicely. Will it handle two million? `willitfit` runs it on
growing samples of the corpus, under time and memory limits, and fits curves to what it measures. It
then forecasts the full run, and names the biggest sample that's likely to fit the machine. It runs
on Linux.

## Trying it

    stet release -o out/willitfit
    seq 2000000 > corpus.txt
    out/willitfit corpus.txt sort -n
    out/willitfit --time-limit 2s --deadline 8h corpus.txt \
      awk '{ n[NR] = $1 } END { for (a in n) for (b in n) s += n[a] < n[b] }' {sample}

The last command compares all pairs, so its report looks something like this:

      documents        text        time      memory
            ...
          1,280     9.3 KiB      151 ms     2.8 MiB
          2,560    18.6 KiB      619 ms     2.9 MiB
          5,120    37.2 KiB      >2.0 s    >2.9 MiB  stopped by the time limit

    Predicting the time for 2,560 documents (18.6 KiB), which was 619 ms:
      curve        predicted  miss  whole corpus
      constant          6 ms   97%         2.0 s
      square root      41 ms   92%         2.0 s
      linear          149 ms   75%       2.3 min
      n log n         188 ms   68%       5.0 min
      quadratic       616 ms    0%      4.4 days  in the forecast
      cubic            1.3 s  111%    11.0 years
      power law       594 ms    4%      4.4 days  in the forecast

    ...

    Forecast for the whole corpus, 783 times that sample:
      time    2.3 days to 8.3 days
      memory  2.9 MiB to 709 MiB

    The whole corpus is unlikely to fit in 23.0 GiB of memory and 8.0 h.
    Biggest sample likely to fit: 422,559 documents (3.0 MiB).

## Using it

    willitfit [OPTIONS] CORPUS COMMAND...

**CORPUS** is a folder with one document in each file, or a single file with one on each line.

**COMMAND** is run without a shell, many times, so it should be safe to repeat and shouldn't keep a
cache between runs. `{sample}` stands for the sample's path, which is a folder if the corpus is one.
Without it, the sample is the standard input. The command's output is discarded.

| Option | Meaning | Default |
|-|-|-|
| `--paragraphs` | Blank lines separate the documents in the file | |
| `--starts-with TEXT` | A document begins at each line that starts so, as with `'# newdoc'` | |
| `--time-limit TIME` | Stop a run after this long | `60s` |
| `--memory-limit SIZE` | Stop a run that uses more, such as `2G` | half of what's free |
| `--smallest N` | Documents in the first sample | up to 10 |
| `--largest N` | Documents in the last sample | a quarter of the corpus, but at least 100 |
| `--machine-memory SIZE` | The memory that the full run may use | what's free |
| `--deadline TIME` | The time that the full run may take | no limit |
| `--seed N` | Chooses the samples | 1 |

It exits with 0 after a forecast, whatever that says. It exits with 1 if the command failed or fewer
than four samples completed, and with 2 for a wrong option, or a corpus or sample that it can't read
or write. Samples are copied to `$TMPDIR`, or else `/tmp`. If that's held in memory, name a disk.

## Reading the report

Samples double until a run is stopped or fails. Seven curves are fitted to all the completed samples
but the largest. *Predicted* is what each then expects for the largest, and *miss* is how wrong it
was. Every curve within 10 points of the best miss is refitted with the largest sample, and goes
into the forecast. The range covers them all, and widens the further it has to reach. A sample is
*likely to fit* if the top of its range does.

A row with `>` is only a lower bound. It can raise the forecast or rule a curve out, but no curve is
fitted to it.

No forecast can see a cost that only begins beyond the samples, such as one huge document, or a
corpus that no longer fits in the disk cache. If the range is too wide, raise the limits or
`--largest`.

## What's proved, and what's tested

Proved, for every input:
- The documents chosen for a sample include those of every smaller sample, and none twice.
- Only completed runs supply the measurements that curves are fitted to.
- A range is never below what a run, even a stopped one, used on that sample or a smaller one.
- A range covers the estimate of every curve whose miss is within 10 points of the best, unless an
  unfinished run has ruled the curve out. Working out the estimates and misses, and whether such a
  run has outgrown a curve, is only tested.
- The biggest sample is smaller than any on which the command failed, or reached the machine's
  memory or the deadline. It's judged to fit, and with one more document it wouldn't be.

Only tested:
- Finding the documents and copying them whole, and leaving the corpus unchanged.
- The curve fitting, and how often a range holds the truth: at least 9 times in 10, for six kinds of
  simulated growth with 3% noise, at 16 times the largest sample.
- Measuring, stopping every process at a limit, and cleaning up after a signal. test/real_runs.py
  tries these on real processes, and slow/large_folder.sh on a sample of 700,000 files.
- The command line and the wording of the report.
