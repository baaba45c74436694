// The full search, which finds the codes in some lines and says what each is. Its parts gather the
// candidates, drop the mirages among them, and decide between those that claim the same characters.
part findings/candidates, findings/mirages, findings/ranking, rules/findings

import ./areas { Area }
import ./canvas { Canvas, Place }
import ./frames { Drawing, Frame }
import ./grid { Grid }
import ./layout
import ./lines { Line }
import ./micro
import ./outcomes { Outcome }
import ./targets { Target }

pub type Finding {
  pub readonly area: Area,
  pub readonly corners: Area,  // the part that its targets cover
  pub readonly frame: Frame,   // on the canvas where it was found
  has_timing: Bool,
  is_hollow: Bool = false,
  pub readonly outcome: Outcome,
}

pub fn Finding.first_line(self) -> Int { @area.starts[0].line }
pub fn Finding.last_line(self) -> Int { @area.starts[@area.starts.size - 1].line }

const few_repairs = 14

fn Finding.is_nearly_intact(self) -> Bool {
  @outcome is :decoded(decoded) and decoded.repair_count() <= few_repairs
}

// The same finding, with its pixels given in other lines and columns.
pub fn Finding.moved(self, take area: Area, take corners: Area) -> Finding {
  Finding { ..self, area, corners }
}

// Returns the findings in the order of the log.
pub fn find_all(lines: [Line]) -> List<Finding> {
  // However a code is drawn, its reading is reported, unless it gives way to one that's as good.
  // A larger code with damaged timing may also give way to a nearly intact one that has its corner.
  claim every picture in canvas.all_of(lines) {
    every code: Grid {
      every drawing: Drawing {
        if is_findable(code) and drawing.shows(code, picture) {
          any reading in candidates_in(lines) {
            reading.stands_for(code, drawing, picture) and reading.is_accounted_for_by(result)
          }
        }
      }
    }
  }

  // No two findings share a target, and they come in the order of their first lines.
  claim are_apart(result)
  claim every i in 1..result.size { result[i - 1].first_line() <= result[i].first_line() }

  decide(without_mirages(candidates_in(lines)))
}
