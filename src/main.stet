// squarecodes [--brief] [--payment] [FILE]
//
// Reads a log, and prints a report on each QR code that's drawn in it.
import cli
import io
import ./findings { Finding }
import ./payment_report
import ./payments
import ./report
import ./scanner { Scanner }

// Finds QR codes drawn with block characters in a log, and decodes them. Reads standard input if
// there's no FILE. Exits with 0 if every code was decoded, 1 if there were none, 2 if the log
// couldn't be read, and 3 if a code was found but not decoded.
//
// With --payment, it exits with 4 if a payment is invalid, or if no code is a payment. Exit codes
// 1, 2 and 3 take precedence. "Valid" means only these rules, which README.md gives in full: the
// payload splits into whole fields, none is repeated, an account and the needed fields are there,
// groups and named fields have good values, and the checksum is last and right.
//
// With both --brief and --payment, a payment's verdict and problems are shown, but not its fields.
data Options {
  file: cli.FileOrDash?,
  brief: Bool,    // print one line for each code: its line numbers, and its payload without quotes
  payment: Bool,  // show and check the fields of each EMV payment code
}

Options is cli.Cli { file as "FILE" }

data Tally { found: Int = 0, decoded: Int = 0, payments: Int = 0, valid: Int = 0 }

table Exit          | code: u8 {
  all_decoded       | 0
  no_codes          | 1
  unreadable_log    | 2
  some_not_decoded  | 3
  bad_or_no_payment | 4
}

fn Tally.exit(self, checks_payments: Bool) -> Exit {
  if @found == 0 { return :no_codes }
  if @decoded < @found { return :some_not_decoded }
  if checks_payments and (@payments == 0 or @valid < @payments) { return :bad_or_no_payment }
  :all_decoded
}

fn print_findings(found: [Finding], options: Options, edit tally: Tally) {
  for finding in found {
    var notes = List<Text>()
    if finding.outcome is :decoded(decoded) {
      tally.decoded += 1
      if options.payment {
        notes = check_payment(decoded.payload, options.brief, edit tally)
      }
    }

    if options.brief {
      Console.print(report.describe_briefly(finding, notes))
    } else {
      if tally.found > 0 { Console.print("") }
      Console.print(report.describe(finding, notes))
    }

    tally.found += 1
  }
}

// Returns the lines for the report.
fn check_payment(payload: [u8], is_brief: Bool, edit tally: Tally) -> List<Text> {
  checked = payments.check(payload)
  if checked is some(payment) {
    tally.payments += 1
    if payment.is_valid() { tally.valid += 1 }
  }

  payment_report.describe(checked, is_brief)
}

fn scan(options: Options) -> Tally {
  // However the reading ends, the last lines are searched, and all findings are passed on to print.
  claim after Scanner.add_line(_, _) returned _ { Scanner.finish called }
  claim after Scanner.add_line(_, _) returned found { print_findings(found, _, _) called }
  claim after Scanner.finish(_) returned found { print_findings(found, _, _) called }

  var scanner = Scanner(), tally = Tally {}
  var reader = io.reader_or_stdin(options.file?.path())
  loop {
    line = reader.read_line() catch e {
      // The line that was cut short may hold whole codes.
      print_findings(scanner.add_line(reader.buffered()), options, edit tally)
      print_findings(scanner.finish(), options, edit tally)
      fail e
    }

    print_findings(scanner.add_line(line else break), options, edit tally)
  }

  print_findings(scanner.finish(), options, edit tally)
  tally
}

fn main() -> u8 {
  options = cli.read<Options>("squarecodes") catch e { return cli.report(e) }
  tally = scan(options) catch e {
    return io.report(Exit.unreadable_log.code, "squarecodes: {e}")
  }

  exit = tally.exit(options.payment)
  if exit is :no_codes { return io.report(exit.code, "squarecodes: no QR code found") }
  exit.code
}
