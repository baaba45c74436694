// Takes a log a line at a time, and returns each finding once.
import ./findings { Finding }
import ./readings { Entry, Pens, Reading }
import ./row_search
import ./sections
import ./sieves
import ./sightings { Sighting }
import ./window { Due, Window }

// The largest standard code has 177 rows, and other messages may come between them.
const default_reach = 512

pub type Scanner { reach: Size, pens: Pens = Pens {}, window: Window<Entry> }

// `reach` is the most lines that one code may span.
pub fn Scanner.new(reach: Size = default_reach) -> Scanner {
  Scanner { reach, window: Window(reach) }
}

// Returns the findings that no later line can change, and that haven't been returned yet.
pub fn Scanner.add_line(edit self, bytes: [u8]) -> List<Finding> {
  entry = Entry(@window.line_count + 1, bytes, edit @pens)
  has_ink = entry.has_ink
  @window.add(entry, has_ink, (entries, due) => search(entries, due, @reach))
}

// Returns the rest of the findings.
pub fn Scanner.finish(edit self) -> List<Finding> {
  @window.finish((entries, due) => search(entries, due, @reach))
}

fn search(entries: [Entry], due: Due, reach: Size) -> List<Finding> {
  var found = List<Finding>()
  sections.each_in(entries, reach, section => {
    seen = readings.all_for(section).flat_map(reading => sightings_in(section, reading, reach))
    found.append(sightings.merge(seen))
  })

  found.retain(finding => due.has(finding.first_line()))
  found
}

fn sightings_in(entries: [Entry], reading: Reading, reach: Size) -> List<Sighting> {
  row_search.run(
    entries,
    reach,
    _ => reading,
    (rows, due) => {
      var found = sieves.find_all(rows)
      found.retain(finding => due.has(finding.first_line()))
      sightings.trace_back(found, rows, reading, entries)
    },
  )
}
