// Helpers for the tests in this folder, which lay out codes, messages and other pictures in a log.
import random
import ../drawing { Style, draw }
import ../encoder { LevelIndex }
import ../formats
import ../samples { Kind, Recipe, SmallVersion }
import ../scanner { reports }

pub type EvenLogger = bare | timed | badged

pub table prefix_of(logger: EvenLogger) -> Str {
  :bare   => ""
  :timed  => "10:00:01 INFO "
  :badged => "\u{1b}[42m INFO \u{1b}[0m "
}

pub type Message =
  | debug
  | card
  | card_in_groups
  | card_with_dashes
  | title
  | rule
  | bar
  | bare_bar
  | labeled_bar
  | redrawn_bar
  | gradient_bar
  | badge
  | highlighted
  | plain

pub table text_of(message: Message) -> Text {
  :debug            => "##[debug]ok"
  :card             => "card ############1111"
  :card_in_groups   => "card #### #### #### 1111"
  :card_with_dashes => "####-####-####-1111"
  :title            => "### Checkout ###"
  :rule             => "-- " + "#".repeat(60)
  :bar              => " 50%|█████     | 5/10"
  :bare_bar         => "█████░░░░░ 50%"
  :labeled_bar      => "sending: ████████"
  :redrawn_bar      => " 50%|\u{1b}[32m██\u{1b}[0m  |\r100%|\u{1b}[32m████\u{1b}[0m|"
  :gradient_bar     => List.filled_by(20, i => "\u{1b}[38;5;{20 + i}m█").join("") + "\u{1b}[m 9%"
  :badge            => "\u{1b}[41m ERROR \u{1b}[0m no answer"
  :highlighted      => "\u{1b}[44mwaiting for the terminal\u{1b}[0m"
  :plain            => "waiting for the terminal"
}

pub type LostLines = Int where 0 <= it <= 8
pub type Pause = Int where 0 <= it <= 3

// A code that may have lost its last lines, and how many messages follow it.
pub data Printing {
  kind: Kind,
  version: SmallVersion,
  mask: formats.Mask,
  lost: LostLines,
  pause: Pause,
}

pub fn Printing.rows(self, name: Str, style: Style) -> List<Text> {
  recipe = Recipe { text: name, version: @version, level: 3, mask: @mask }
  rows = draw(@kind.code_from(recipe), style)
  copy rows[..max(rows.size - @lost, 4)]
}

// Something that's printed in a log, with the line and the column at which it starts.
pub data Patch { rows: List<Text>, top: Int, left: Int }

pub fn Patch.bottom(self) -> Int { @top + @rows.size }
pub fn Patch.right(self) -> Int { @left + (@rows.map(row => row.char_count()).max() else 0) }

// The patches that share a line have to come from left to right.
pub fn printed(patches: [Patch], logger: EvenLogger) -> List<Text> {
  var log: List<Text> = List.filled(patches.map(patch => patch.bottom()).max() else 0, "")
  for patch in patches {
    for i, row in patch.rows {
      log[patch.top + i] = log[patch.top + i].pad_end(patch.left) + row
    }
  }

  (["start"] + log + ["done"]).map(row => prefix_of(logger) + row)
}

// What's reported of each patch when the log has nothing else.
pub fn reports_alone(patches: [Patch], logger: EvenLogger) -> List<(Int, Int, Text)> {
  patches.flat_map(patch => reports(printed([patch], logger))).sorted_by(found => found.0)
}

pub type Ornament = chart | bars | progress | caption(Message) | logo | static

// What else a program prints, in about as many lines as a small code has.
pub fn Ornament.rows(self, seed: u64) -> List<Text> {
  var rng = random.new(seed)
  List.filled_by(1 + rng.below(24), i => match self {
    :chart => "{i.zero_pad(2)}:00 {"█".repeat(rng.below(20))}"
    :bars => "█".repeat(rng.below(20))
    :progress => "{"#".repeat(2 + rng.below(9))} {rng.below(100)}%"
    :caption(message) => if i % 3 == 1 { text_of(message) } else { "Scan to pay" }
    :logo => List.filled_by(if i < 3 { 12 } else { 0 }, _ => ["▀", "▄", "█"][rng.below(3)]).join("")
    :static => List.filled_by(30, _ => if rng.chance(0.5) { "█" } else { " " }).join("")
  })
}
