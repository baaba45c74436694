// Where a larger code's data is plain, its alignment marks can pass for the targets of smaller
// codes, complete with timing lines, and even with blocks of zeros that pass the check.
part of findings

fn without_mirages(take candidates: List<Finding>) -> List<Finding> {
  claim every candidate in old candidates { candidate.may_be_mirage() or result.has(candidate) }

  if not candidates.any(candidate => candidate.may_be_mirage()) { return candidates }
  var covered = Set<Place>()
  for finding in choose(candidates) {
    if not finding.may_be_mirage() { finding.area.add_to(edit covered) }
  }

  candidates.filter(other => not other.is_mirage(covered))
}

fn Finding.may_be_mirage(self) -> Bool { @is_hollow and not @is_nearly_intact() }

// `covered` has the places of the other findings. The larger code isn't among them if it lost a
// target, so zeros alone are no evidence.
fn Finding.is_mirage(self, covered: Set<Place>) -> Bool {
  claim if result { @may_be_mirage() }

  if not @may_be_mirage() { return false }
  (@outcome is :decoded(decoded) and decoded.is_all_zeros()) or @corners.overlaps(covered)
}
