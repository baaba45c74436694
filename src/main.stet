// squarecodes [FILE]
//
// Reads a log, and prints a report on each QR code that's drawn in it.
import cli
import io
import ./findings { Finding }
import ./report
import ./scanner { Scanner }

// Finds QR codes drawn with block characters in a log, and decodes them. Reads standard input if
// there's no FILE. Exits with 0 if every code was decoded, 1 if there were none, 2 if the log
// couldn't be read, and 3 if a code was found but not decoded.
data Options { file: cli.FileOrDash? }

Options is cli.Cli { file as "FILE" }

data Tally { found: Int = 0, decoded: Int = 0 }

fn print_findings(found: [Finding], edit tally: Tally) {
  for finding in found {
    if tally.found > 0 { Console.print("") }
    Console.print(report.describe(finding))
    tally.found += 1
    if finding.outcome is :decoded(_, _) { tally.decoded += 1 }
  }
}

fn scan(file: cli.FileOrDash?) -> Tally {
  // However the reading ends, the last lines are searched, and all findings are passed on to print.
  claim after Scanner.add_line(_, _) returned _ { Scanner.finish called }
  claim after Scanner.add_line(_, _) returned found { print_findings(found, _) called }
  claim after Scanner.finish(_) returned found { print_findings(found, _) called }

  var scanner = Scanner(), tally = Tally {}
  var reader = io.reader_or_stdin(file?.path())
  loop {
    line = reader.read_line() catch e {
      // The line that was cut short may hold whole codes.
      print_findings(scanner.add_line(reader.buffered()), edit tally)
      print_findings(scanner.finish(), edit tally)
      fail e
    }

    print_findings(scanner.add_line(line else break), edit tally)
  }

  print_findings(scanner.finish(), edit tally)
  tally
}

fn main() -> u8 {
  options = cli.read<Options>("squarecodes") catch e { return cli.report(e) }
  tally = scan(options.file) catch e { return io.report(2, "squarecodes: {e}") }
  if tally.found == 0 { return io.report(1, "squarecodes: no QR code found") }
  if tally.decoded == tally.found { 0 } else { 3 }
}
