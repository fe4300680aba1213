// Writes what the user asks to keep, once the report has been printed.
import io
import ./corpus { Corpus }
import ./destination { Destination }
import ./report
import ./samples { Draw }
import ./verdict { Outlook }

pub data Request { sample: Destination? }

// Returns false if something was asked for, and no sample is likely to fit.
pub fn carry_out(request: Request, corpus: Corpus, draw: Draw, outlook: Outlook) -> Bool {
  if request.sample is none { return true }

  biggest = outlook.biggest_sample(draw) else {
    io.write_stdout(report.nothing_written)
    return false
  }

  if request.sample is some(to) {
    corpus.save_sample(draw.members(biggest.documents), to)
    io.write_stdout(report.saved_sample(to.name))
  }

  true
}
