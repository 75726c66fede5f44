// A command that prints a rule's occurrences, and then why the search stopped. It has no time zone,
// so it refuses an UNTIL in UTC.

import cli
import recurrence { Rule, Series }
import zone { LocalTime }

// Lists a recurrence rule's dates.
data Options {
  rule: Text,          // such as FREQ=WEEKLY;BYDAY=TU,TH
  start: LocalTime,    // such as 2027-01-05T09:00
  horizon: LocalTime,  // the latest time to look at
}

Options is cli.Cli { rule as "RULE", start as "START", horizon as "HORIZON" }

fn main() -> u8 {
  options = cli.read<Options>("dates") catch e { return cli.report(e) }
  print_dates(options)
  0
}

fn print_dates(options: Options) {
  var search = Series(Rule.parse(options.rule), options.start).occurrences()
  loop {
    match search.next(options.horizon) {
      :found(occurrence) => Console.print("{occurrence}")
      :ended => return Console.print("The series has ended.")
      :reached_horizon => return Console.print("There's nothing more up to the horizon.")
    }
  }
}
