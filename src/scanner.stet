// Takes a log a line at a time, and returns each finding once. These are the steps:
//
// 1. A window gathers lines into a batch, until their ink ends or it's full (window.stet).
// 2. The survey guesses which rows each code is in (surveys.stet), and a cut is planned above and
//    below each (plans.stet).
// 3. The printed search looks at the whole batch, with its rows just as they're printed
//    (printed.stet). Any cut through a code that it's sure of is dropped from the plan.
// 4. The batch is cut into sections, most of which hold one code (sections.stet).
// 5. The full search (findings.stet) tries each section in every way that its lines call for: each
//    reading of their row endings and escapes (readings.stet), each sifting of their messages
//    (sieves.stet), and each canvas, which is one way to line up the rows and tell colors apart
//    (canvas.stet).
// 6. What the readings found is traced back to the log's own lines, and merged (sightings.stet).
//
// Only the full search makes findings. On a whole batch it would be slow, since it would try every
// combination of ways that any line calls for, and a cut-off code could take rows from the next. So
// the survey comes first, which stops at the first way that fits. But that's a guess, and a wrong
// one can cut a code in two. The printed search makes no guess and is proved to find intact codes,
// but it can't replace the survey, since it passes over no messages and lines up no prefixes.
//
// All three find targets (targets.stet), join them into frames (frames.stet), and go by what came
// of decoding those (outcomes.stet).
import ./findings { Finding }
import ./readings { Entry, Pens, Reading }
import ./row_search
import ./sections
import ./sieves
import ./sightings { Sighting }
import ./window { Due, Window }

// The largest standard code has 177 rows, and other messages may come between them.
const default_reach = 512

pub type Scanner { reach: Size, pens: Pens = Pens {}, window: Window<Entry> }

// `reach` is the most lines that one code may span.
pub fn Scanner.new(reach: Size = default_reach) -> Scanner {
  Scanner { reach, window: Window(reach) }
}

// Returns the findings that no later line can change, and that haven't been returned yet.
pub fn Scanner.add_line(edit self, bytes: [u8]) -> List<Finding> {
  entry = Entry(@window.line_count + 1, bytes, edit @pens)
  has_ink = entry.has_ink
  @window.add(entry, has_ink, (entries, due) => search(entries, due, @reach))
}

// Returns the rest of the findings.
pub fn Scanner.finish(edit self) -> List<Finding> {
  @window.finish((entries, due) => search(entries, due, @reach))
}

fn search(entries: [Entry], due: Due, reach: Size) -> List<Finding> {
  var found = List<Finding>()
  sections.each_in(entries, reach, section => {
    seen = readings.all_for(section).flat_map(reading => sightings_in(section, reading, reach))
    found.append(sightings.merge(seen))
  })

  found.retain(finding => due.has(finding.first_line()))
  found
}

fn sightings_in(entries: [Entry], reading: Reading, reach: Size) -> List<Sighting> {
  row_search.run(
    entries,
    reach,
    _ => reading,
    (rows, due) => {
      var found = sieves.find_all(rows)
      found.retain(finding => due.has(finding.first_line()))
      sightings.trace_back(found, rows, reading, entries)
    },
  )
}
