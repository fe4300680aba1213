# Notes

## Open questions about the spec
- **What is a document?** The spec doesn't say. In a folder it's a file. In a single file it's a
  line, a paragraph, or the lines from one marker to the next, as the user chooses.
- **What does "fit the machine" mean?** Here: the top of the memory forecast is under the memory
  that's available when the program starts. Time counts only if the user gives a deadline.
- **What is "about equally well"?** Here: a curve's miss on the largest completed sample is within
  10 percentage points of the best curve's. A curve that an unfinished run has already outgrown
  doesn't fit, however well it did on that test.

## Rules that must always hold
1. Each sample contains every document from the smaller samples, and none twice.
2. No document is cut, or run together with another.
3. A run that a limit stopped counts only as a lower bound: no curve is fitted to it, and no
   forecast for a sample at least as big is below it.
4. When several curves fit about equally well, the forecast covers all of them.
5. I'm never told that a sample fits when it, or a smaller one, has been seen not to.
6. My script is stopped at its limits, with every process that it started.
7. My corpus is never changed, and no sample is left on my disk.
