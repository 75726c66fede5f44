// The table in RFC 5545, with a letter for each frequency from SECONDLY to YEARLY. It says Limit
// for a part that filters, and Expand for one that adds.
table rfc_row(part: Part) -> Str {
  :by_month       => "LLLLLLE"
  :by_week_number => "------E"
  :by_year_day    => "LLL---E"
  :by_month_day   => "LLLL-EE"
  :by_day         => "LLLLEEE"
  :by_hour        => "LLLEEEE"
  :by_minute      => "LLEEEEE"
  :by_second      => "LEEEEEE"
  :by_position    => "LLLLLLL"
}

test "each part has the role that the RFC's table gives it" {
  part = each(Part.all)
  frequency = each(Frequency.all)
  expected: Role = match rfc_row(part)[Int(frequency)] {
    'L' => :filters
    'E' => :adds
    else => :not_allowed
  }

  expect Rule { frequency }.role(part) == expected
}

test "weekdays only filter once another part has chosen the days" {
  expect Rule { frequency: each(:monthly, :yearly), by_month_day: [13] }.role(:by_day) == :filters
  expect Rule { frequency: :yearly, by_year_day: [100] }.role(:by_day) == :filters
}

fn reason(rule: Rule) -> Text? { rule.conflict().map(conflict => conflict.text()) }

test "a conflict names the parts that don't fit" {
  by_day: List<Day> = [Day { weekday: :friday, nth: -1 }]
  expect reason(Rule { frequency: :monthly, by_day, by_position: [1] }) is none
  expect reason(Rule { frequency: :weekly, by_month_day: [1] })
    == "BYMONTHDAY can't be used with FREQ=WEEKLY"
  expect reason(Rule { frequency: :weekly, by_day })
    == "a numbered BYDAY needs FREQ=MONTHLY or FREQ=YEARLY"
  expect reason(Rule { frequency: :yearly, by_day, by_week_number: [1] })
    == "a numbered BYDAY can't be used with BYWEEKNO"
  expect reason(Rule { frequency: :daily, by_position: [1] })
    == "BYSETPOS needs another BY part to choose from"
}
