// Writes what the user asks to keep, once the report has been printed.
import io
import ./corpus { Corpus }
import ./destination { Destination }
import ./parts { Part }
import ./report
import ./samples { Draw, Sample }
import ./saving
import ./verdict { Outlook }

// `extension` ends the name of each part.
pub data Request { sample: Destination?, parts: Destination?, extension: Text }

// Returns false if something was asked for, and no sample is likely to fit.
pub fn carry_out(request: Request, corpus: Corpus, draw: Draw, outlook: Outlook) -> Bool {
  claim before saving.save_sample(source, members, _) {
    identical(source, corpus)
      and outlook.biggest_sample(draw) is some(biggest)
      and members == draw.members(biggest.documents)
  }

  claim before saving.save_parts(source, division, _, _) {
    identical(source, corpus)
      and outlook.biggest_sample(draw) is some(biggest)
      and parts.cover(division, corpus.lengths.size)
      and every part in division { parts.is_filled(part, corpus.lengths, biggest) }
  }

  // No total counts a part that may never finish.
  claim before parts.total_time(division, _, _) {
    outlook.biggest_sample(draw) is some(biggest)
      and every part in division { part.bytes <= biggest.bytes }
  }

  // Whatever was asked for is saved, if there's a biggest sample.
  claim if succeeds and outlook.biggest_sample(draw) is not none {
    result
      and (if request.sample is not none { saving.save_sample returned _ })
      and (if request.parts is not none { saving.save_parts returned _ })
  }

  if request.sample is none and request.parts is none { return true }

  biggest = outlook.biggest_sample(draw) else {
    io.write_stdout(report.nothing_written)
    return false
  }

  if request.sample is some(to) {
    saving.save_sample(corpus, draw.members(biggest.documents), to)
    io.write_stdout(report.saved_sample(to.name))
  }

  if request.parts is some(to) {
    division = parts.divide(corpus.lengths, biggest)
    saving.save_parts(corpus, division, request.extension, to)
    var text = report.wrote_parts(division.size, to.name)
    if division.any(part => part.bytes > biggest.bytes) {
      text += warnings(division, biggest, request.extension)
    } else {
      text += report.time_for_parts(parts.total_time(division, outlook.time, draw))
    }

    io.write_stdout(text)
  }

  true
}

// A line for each part that has more bytes than the biggest sample.
fn warnings(division: [Part], biggest: Sample, extension: Str) -> Text {
  claim report.oversized_part.calls.size == division.count(part => part.bytes > biggest.bytes)
  claim before report.oversized_part(_, part) { part.bytes > biggest.bytes }

  var text = ""
  for index, part in division {
    if part.bytes > biggest.bytes {
      text += report.oversized_part(parts.name(index, division.size, extension), part)
    }
  }

  text
}
