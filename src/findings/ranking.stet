// Decides between candidates that claim the same characters.
part of findings

// Keeps the best of the candidates that compete, and puts them in order.
pub fn decide(take candidates: List<Finding>) -> List<Finding> {
  claim every candidate in candidates { candidate.is_accounted_for_by(result) }
  claim are_apart(result)
  claim every i in 1..result.size { result[i - 1].first_line() <= result[i].first_line() }

  var findings = choose(candidates)
  findings.sort_by(finding => (finding.first_line(), finding.area.starts[0].column))
  findings
}

fn choose(take candidates: List<Finding>) -> List<Finding> {
  claim every candidate in candidates { candidate.is_accounted_for_by(result) }
  claim are_apart(result)

  var ranked = candidates
  ranked.sort_by(candidate => candidate.rank())
  spec order = ranked
  prove every j in 0..order.size {
    every i in 0..j { order[i].is_as_good_as(order[j]) }
  }

  var findings = List<Finding>(), taken = Set<Place>(), taken_corners = Set<Place>()
  for at, candidate in take ranked {
    invariant every place: Place {
      taken.has(place) == any finding in findings { finding.area.covers(place) }
    }

    invariant every place: Place {
      taken_corners.has(place) == any finding in findings { finding.corners.covers(place) }
    }

    invariant every finding in findings {
      any i in 0..at { order[i] == finding }
    }

    invariant every i in 0..at { order[i].is_accounted_for_by(findings) }
    invariant are_apart(findings)

    if candidate.corners.overlaps(taken_corners) { continue }
    if candidate.is_doubtful() and candidate.area.overlaps(taken) { continue }
    candidate.area.add_to(edit taken)
    candidate.corners.add_to(edit taken_corners)
    findings.push(candidate)
  }

  findings
}

// Whether nothing but targets shows that it's a code, so that it could be a part of another.
fn Finding.is_doubtful(self) -> Bool { @outcome.check() is not :passed and not @has_timing }

// Where candidates compete, the one with the best evidence, and so the lowest rank, is the finding.
// A tie between payloads goes by their bytes, since the order of the search depends on the drawing.
fn Finding.rank(self) -> (Int, Int, [u8]) {
  match @outcome {
    :decoded(decoded) => (0, decoded.repair_count(), decoded.payload)
    :refused(_) if @outcome.check() is :passed => (1, 0, [])
    :refused(refusal) => {
      // The smaller frame comes first, and of its two readings, the one that found a format.
      lacks_format = refusal is :unreadable_format
      (if @has_timing { 2 } else { 4 }, 2 * @area.width + Int(lacks_format), [])
    }
    :micro_code(_) => (3, 0, [])
    :lone_target => (5, 0, [])
  }
}
