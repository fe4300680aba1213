# Notes

## Open questions about the spec
- **Should a marker match after a byte order mark on the first line?** The ticket says byte for
  byte, so it doesn't. A file whose only marker is there is refused. So are files from Windows that
  were joined by `cat`, which would otherwise be one document.

## Rules that must always hold
1. Each sample contains every document from the smaller samples, and none twice.
2. No document is cut, or run together with another. That goes for a CSV row, whatever its cells
   say. A row of tabs alone is taken for a blank line, which the owner has accepted as a limit.
3. A run that a limit stopped counts only as a lower bound: no curve is fitted to it, and no
   forecast for a sample at least as big is below it.
4. When several curves fit about equally well, the forecast covers all of them.
5. I'm never told that a sample fits when it, or a smaller one, has been seen not to.
6. My script is stopped at its limits, with every process that it started.
7. My corpus is never changed, and no sample is left on my disk, apart from what I ask to keep. A
   signal that can't be caught may leave the sample behind.
8. From quick samples, the top of a range always allows for unseen growth with the square of the
   text, or of the documents.
9. After a failure, I'm told that a sample fits only if one at least as big has completed. A run
   that a limit stopped isn't a failure.
10. Every document is in exactly one part, whole. A file's parts, joined in name order, are that
    file byte for byte. With `--csv`, that's with the header taken off every part but the first.
11. No part has more documents or bytes than the biggest sample, unless it's one document and I'm
    told so.
12. A destination is complete or absent, and nothing of mine is overwritten.
13. With `--csv`, whatever my script is given, and whatever I keep, begins with the header, and has
    it added only once.
14. Memory that my script's processes go on holding counts, whichever of them started which.
15. A steady cost for each document is in the forecast, however uneven their lengths.

## Other rules that a user would notice
- In a folder, a document is a file. In a single file it's a line, a paragraph, a CSV row, or the
  lines from one marker to the next, as the user chooses.
- A sample fits the machine if the top of its memory forecast is under the memory that's available
  when the program starts. Time counts only if the user gives a deadline.
- A curve fits about as well as the best if its miss on the largest completed sample is within 10
  percentage points of the best curve's. A curve that an unfinished run has already outgrown doesn't
  fit, however well it did on that test.
- In a folder, hidden files and folders aren't documents. Nor are links and special files, which the
  report counts. A sample keeps the subfolders and names of its files.
- In a file, blank lines belong to the document before them. Text before the first `--starts-with`
  marker is a document like any other, so a header isn't in every sample.
- A marker that starts only the first line gives one document. A blank file is refused as having no
  documents, whatever the marker.
- With `--csv`, the header is the first row that isn't blank, with the blank lines around it and any
  byte order mark. It's in no count of documents or bytes, but it does count toward the room that a
  sample needs in the temporary folder. A later row that repeats it is a document like any other.
- A row ends at the first newline outside quotes, and so does the header. A carriage return alone
  ends none. A quote opens only at the start of a row, or straight after the file's separator.
  Elsewhere it's text, as in `5" nail`. Inside quotes, `""` is one quote. A tab in a blank line
  above the column names isn't the separator.
- A file with a NUL in its first 4 KiB is refused, as compressed or UTF-16.
- A sample's documents are in the corpus's order, and its name is `sample` with the corpus's
  extension. There and in the parts' names, an extension is dropped unless it has only ASCII
  letters, digits, `_` and `-`.
- A command with no `{sample}` is refused if one of its words is a path to the corpus, or gives one
  after `=`. That doesn't see a link, or a path inside a script or a shell line.
- If the corpus is seen to change between runs, the program stops with no forecast.
- A sample that would take over half of the temporary folder's free space isn't tried, and the
  forecast is made from the smaller ones.
- A sample is run up to three times, while that has taken under 2 s. The shortest time and the
  highest memory count. If a repeat doesn't finish, the sample is a lower bound, with that repeat's
  time and still the highest memory.
- Time is elapsed time. Memory is what the command's processes together hold in RAM or swap, with
  shared pages counted once, and is never measured as less than about 2 MB in a completed run. A
  process that hides its pages, as a set-user-ID one does, has its shared ones counted in full.
- A child of `vfork` adds nothing while it borrows its parent's pages. They count for both if the
  parent's OOM score is 0, and so do those of a process that `clone` makes with `CLONE_VM` alone.
- A mapped file counts as memory, though Linux could drop its pages. A file that's held in RAM but
  isn't mapped, as in /dev/shm or a memfd, doesn't count, even against the limit.
- Limits are checked every 10 ms, or less often for several huge processes, so a run can overshoot.
- When the command exits, whatever it left in the background is killed.
- A failed run ends the sampling, and counts as a lower bound too.
- Curves are fitted to a sample's text, which is its bytes plus one for each document. If any two of
  the corpus's documents differ in length, they're also fitted to its count of documents, and the
  linear and quadratic ones to both. All of them are tested together, against the one best miss.
- A curve in both follows either measure, and may add a steady cost for the other. It predicts the
  span of its own prediction and those in text and in documents, and misses by what's outside that.
- An unfinished run doesn't rule out a curve in documents while the same curve in text is in the
  forecast and gives it a top, since the run's longer documents may account for the excess.
- A steeper than linear term is left out of a curve while it's too small to tell from noise.
- The samples are *quick* if the largest completed one took less than 0.1 s longer than the
  smallest.
- The top of a range allows for 10 ms and 0.5 MB of unseen growth, times R − 1, where R is how many
  times the largest completed sample's text or documents it reaches, whichever is more. From quick
  samples, that's R² − 1, for both time and memory. The report's "times that sample" is R.
- That allowance is a stated limit. A square of up to 40 ms or 2 MB in the largest quick sample can
  still hide in the noise, and the top can then be as low as a quarter of the truth.
- A curve's room for error is 5%, plus its miss and another 5% for each doubling beyond the largest
  completed sample. An unfinished run outgrows it by using more than that, and 10 ms or 0.5 MB.
- The forecast has no upper end if each of the best curves has been outgrown by an unfinished run,
  or gives under half of what the largest completed sample used, even when it's fitted to that too.
  That also allows 10 ms or 0.5 MB for noise.
- Sizes are powers of 1,024, so `2G` is 2 GiB.
- A signal that would end the program first stops the command and removes its sample, and a second
  Ctrl-C doesn't hurry that. A signal that was ignored when the program started stays ignored.
- The program then ends by that signal. After SIGXCPU it may exit with 152 instead, which looks the
  same in a shell.
- The signals that can't be caught are SIGKILL, those of a crash (ABRT, SEGV, BUS, ILL, FPE, TRAP,
  SYS and STKFLT), and 32 and 33, which the C library reserves. They kill the command too, but its
  sample stays, in a folder named `willitfit-` and a number. No second process is kept to remove it.
- A sample is removed with whatever the command put beside it, even if that's read-only. One that
  can't be removed is named on standard error, and the program carries on.
- `--save-sample` and `--split` write whenever the report names a biggest sample, even after a
  failure, and the sample comes first. If it can't be saved, the parts aren't tried.
- Each part in turn takes as many consecutive documents as it can. A folder's are in byte order of
  their names, and each subfolder is entered where its name comes.
- A part's time is the top of the range for the smallest sample with at least its documents and its
  bytes. Without a forecast there's no top, and so no line on time, even if the whole corpus was
  run. Nor is there one if any part is too big to be likely to fit.
- A destination is checked before any run, and again when it's written. The check makes a hidden
  file or folder beside it, and removes that.
- A destination may end in a slash if it's to be a folder.
- A destination in `/tmp` or `$TMPDIR` is refused if a link on its way leads out of that folder.
- What's kept has the permissions of any new file, and is synced to the disk before it appears.
- A folder is listed again before its parts appear. It has changed if a document has been added,
  removed or renamed, or has another size. An edit that keeps the size isn't seen.
- A signal that can't be caught leaves an unfinished destination beside its place, under a hidden
  name. The next run with that destination removes it.
