# Notes

## Rules that must always hold
1. Each sample contains every document from the smaller samples, and none twice.
2. No document is cut, or run together with another.
3. With `--csv`, a document is a whole row, whatever its cells say, though a row of tabs alone is a
   blank line. Whatever my script is given, and whatever I keep, begins with the header, and has it
   added only once.
4. A run that a limit stopped counts only as a lower bound: no curve is fitted to it, and no
   forecast for a sample at least as big is below it.
5. When several curves fit about equally well, the forecast covers all of them.
6. A steady cost for each document is in the forecast, however uneven their lengths.
7. From quick samples, the top of a range always allows for unseen growth with the square of the
   text, or of the documents.
8. I'm never told that a sample fits when it, or a smaller one, has been seen not to. After a
   failure, I'm told so only if one at least as big has completed. A run that a limit stopped isn't
   a failure.
9. My script is stopped at its limits, with every process that it started. Memory that those go on
   holding counts, whichever of them started which.
10. My corpus is never changed, and no sample is left on my disk, apart from what I ask to keep.
    Only a signal that can't be caught may leave one behind.
11. Every document is in exactly one part, whole. A file's parts, joined in name order, are that
    file byte for byte, once any header is taken off all but the first.
12. No part has more documents or bytes than the biggest sample, unless it's one document and I'm
    told so.
13. A destination is complete or absent, and nothing of mine is overwritten.

## Other rules that a user would notice

**Documents**
- In a file, blank lines belong to the document before them. Text before the first marker is a
  document like any other, and a marker that starts only the first line gives one document.
- A file is refused if it's blank, whatever the marker, or has only a CSV header. One with a NUL in
  its first 4 KiB is refused as compressed or UTF-16. One that ends inside quotes is refused with
  the line on which that cell opens.
- Only one of `--paragraphs`, `--starts-with` and `--csv` may be given, and none for a folder.
- A CSV row ends at the first newline outside quotes. A quote opens only at the start of a row or
  straight after the separator, and inside quotes `""` is one quote. The header is the first row
  that isn't blank, with the blank lines around it and any byte order mark, and is copied as it is.
  A later row that repeats it is a document. The file's one separator is the first comma, semicolon
  or tab outside quotes in its row of column names, or else a comma.

**Samples**
- A sample is named `sample`, with the corpus's extension. Its documents are in the corpus's order,
  and a folder's keep their subfolders and names.
- A sample that, with any header, would take over half of the temporary folder's free space isn't
  tried, and the forecast is made from the smaller ones.
- A sample is removed with whatever the command put beside it, even if that's read-only. One that
  can't be removed is named on standard error, and the program carries on.
- If the corpus is seen to change between runs, the program stops with no forecast.

**Runs**
- A command with no `{sample}` is refused if one of its words is a path to the corpus, or gives one
  after `=`. That doesn't see a link, or a path inside a script or a shell line.
- A sample is run up to three times, while that has taken under 2 s. The shortest elapsed time and
  the highest memory count. If a repeat doesn't finish, the sample is a lower bound, with that
  repeat's time and still the highest memory. A failed run is a lower bound too.
- Memory is what the command's processes together hold in RAM or swap, and is at least about 2 MB in
  a completed run. Shared pages count once, as do those that a child of `vfork` borrows. They count
  in full for a process that hides its pages, as a set-user-ID one does, for one that `clone` makes
  with `CLONE_VM` alone, and for a child of `vfork` whose parent's OOM score is 0.
- Limits are checked every 10 ms, or less often for several huge processes, so a run can overshoot.
- Sizes are powers of 1,024, so `2G` is 2 GiB. Free memory is read once, when the program starts.

**Signals**
- A signal that would end the program first stops the command and removes its sample, and a second
  Ctrl-C doesn't hurry that. The program then ends by that signal, or after SIGXCPU perhaps with
  152, which looks the same in a shell. A signal that was ignored at the start stays ignored.
- The signals that can't be caught are SIGKILL, those of a crash (ABRT, SEGV, BUS, ILL, FPE, TRAP,
  SYS and STKFLT), and 32 and 33, which the C library reserves. They kill the command too, but leave
  its sample in a folder named `willitfit-` and a number. An unfinished destination stays beside its
  place, under a hidden name, until the next run with that destination.

**The forecast**
- Curves are fitted to a sample's *text*, which is its bytes plus one for each document. If any two
  documents differ in length, they're also fitted *in documents*, and the linear and quadratic ones
  *in both*. Those are listed only if they did well. All are held against the one best miss, and are
  then fitted again with the largest completed sample.
- A curve in both follows either measure, and may add a steady cost for the other. It predicts the
  span of its own prediction and those in text and in documents, and misses by what's outside that.
- A steeper than linear term is left out of a curve while it's too small to tell from noise.
- A curve's room for error is 5%, plus its miss and another 5% for each doubling beyond the largest
  completed sample.
- An unfinished run rules a curve out by using more than that allows, and 10 ms or 0.5 MB. But a
  curve in documents stays while the same curve in text is in the forecast and gives it a top, since
  the run's longer documents may account for the excess.
- The forecast has no upper end if each of the best curves is ruled out, or gives under half of what
  the largest completed sample used, even when it's fitted to that too. That also allows 10 ms or
  0.5 MB for noise.
- The report's "times that sample" is the R of README.md's allowance for unseen growth. If it's over
  10 and the samples are quick, the report says that they ran too quickly.

**What's kept**
- `--save-sample` and `--split` write whenever the report names a biggest sample, even after a
  failure, and run the command no further. If the sample can't be saved, the parts aren't tried.
- Parts are named `part-1`, `part-2` and so on, with leading zeros where they're needed and the
  corpus's extension. A folder's are folders, which take its documents in byte order of their names,
  and enter each subfolder where its name comes.
- A part's time is the top of the range for the smallest sample with at least its documents and its
  bytes. There's no line on time if one has no top, as without a forecast, even if the whole corpus
  was run.
- A destination is checked before any run, and again when it's written. The check makes a hidden
  file or folder beside it, and removes that.
- A destination may end in a slash if it's to be a folder. One in `/tmp` or `$TMPDIR` is refused if
  a link on its way leads out of that folder.
- What's kept is synced to the disk before it appears. Before its parts do, a folder is listed
  again, and has changed if a document has been added, removed or renamed, or has another size.
