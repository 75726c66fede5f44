test "a rule is read into its parts" {
  expect Rule.parse("FREQ=MONTHLY;INTERVAL=2;COUNT=5;BYDAY=TU,-1TH;BYSETPOS=-1;WKST=SU") == Rule {
    frequency: :monthly,
    interval: 2,
    end: :count(5),
    by_day: [Day { weekday: :tuesday }, Day { weekday: :thursday, nth: -1 }],
    by_position: [-1],
    week_start: :sunday,
  }
}

test "a rule prints as it was written" {
  text = each(
    "FREQ=YEARLY;UNTIL=20270301;BYMONTH=1,12;BYWEEKNO=-53,53;BYYEARDAY=-366,366;BYMONTHDAY=-31,31",
    "FREQ=DAILY;UNTIL=00010301T090000;BYHOUR=0,23;BYMINUTE=0,59;BYSECOND=0,60;BYSETPOS=-366,366",
    "FREQ=YEARLY;INTERVAL=9223372036854775807;UNTIL=99991231T235959Z;BYDAY=53MO,SU;WKST=TH",
  )

  expect Rule.parse(text).text() == text
}

test "any rule's text reads back, unless its parts conflict" (rule: Rule) {
  if rule.conflict() is some(expected) {
    found: Conflict? = {
      _ = Rule.parse(rule.text())
      none
    } catch Conflict(conflict) {
      conflict
    }

    expect found == expected
    return
  }

  // An end is compared by its text, since that leaves out milliseconds, which change no occurrence.
  parsed = Rule.parse(rule.text())
  expect Rule { ..parsed, end: rule.end } == rule
  expect parsed.text() == rule.text()
}

test "spellings that have one meaning are accepted" {
  text = each(
    "RRULE:FREQ=MONTHLY;BYDAY=1MO,TU\r\n",
    "rrule:freq=monthly;byday=1mo,tu",
    "BYDAY=+01MO, TU; FREQ=MONTHLY;INTERVAL=1;WKST=MO;",
  )

  expect Rule.parse(text).text() == "FREQ=MONTHLY;BYDAY=1MO,TU"
}

test "an end at a leap second doesn't reach into the next day" {
  expect Rule.parse("FREQ=DAILY;UNTIL=20161231T235960Z")
    == Rule.parse("FREQ=DAILY;UNTIL=20161231T235959Z")
}

fn refusal(text: Str) -> Text? {
  _ = Rule.parse(text) catch problem { return "{problem}" }
  none
}

expect refusal("") == "a rule needs a FREQ"
expect refusal("COUNT=3") == "a rule needs a FREQ"
expect refusal("FREQ=DAILY;FREQ=WEEKLY") == "FREQ is given more than once"
expect refusal("FREQ=YEARLY;RSCALE=HEBREW") == `"RSCALE" isn't a known part of a rule`
expect refusal("FREQ=DAILY;COUNT=3;UNTIL=20270301") == "a rule can't have both COUNT and UNTIL"
expect refusal("FREQ=DAILY;BYWEEKNO=3") == "BYWEEKNO can't be used with FREQ=DAILY"
expect refusal("FREQ=DAILY;BYDAY") == `"" isn't a valid value for BYDAY`
expect refusal("FREQ=DAILY;BYHOUR=9,,10") == `"" isn't a valid value for BYHOUR`

test "an end date that has lost a digit is refused" {
  value = each("202703 1", "202703 1T090000Z")
  expect refusal("FREQ=DAILY;UNTIL={value}") == "\"{value}\" isn't a valid value for UNTIL"
}

expect Rule.parse("FREQ=DAILY;UNTIL= 20270301t090000z ").text()
  == "FREQ=DAILY;UNTIL=20270301T090000Z"

// Lists what a text can become by losing a character, gaining one or having one replaced.
fn damaged(text: Str) -> List<Text> {
  var found = List<Text>()
  for at in 0..=text.size {
    for other in ["", " ", "\t", "\u{a0}", "+", "-", ":", ".", "0", "1", "T", "Z", "٣"] {
      found.push("{text[..at]}{other}{text[at..]}")
      if at < text.size { found.push("{text[..at]}{other}{text[at + 1..]}") }
    }
  }

  found
}

test "a damaged end is either refused, or is another that's written in full" (until: Until) {
  for value in damaged("{until}") {
    written = value.trim()
    rule = Rule.parse("FREQ=DAILY;UNTIL={value}") catch problem {
      expect "{problem}" == "\"{written}\" isn't a valid value for UNTIL"
      continue
    }

    // A leap second is the one thing that's written back differently.
    expected = if written.slice(13, 15) == "60" {
      "{written[..13]}59{written[15..]}"
    } else {
      "{written}"
    }

    expect rule.text() == "FREQ=DAILY;UNTIL={expected}"
  }
}

test "a value that's malformed or out of range is named" {
  (key, values) = each(
    ("FREQ", "FORTNIGHTLY"),
    ("INTERVAL", "0 -1 1.5 9223372036854775808"),
    ("COUNT", "0 1,2"),
    ("UNTIL", "20270229 2027031 20270301T240000 20270301T0900 20270301Z 20270301T090000+0100"),
    ("BYMONTH", "0 13"),
    ("BYWEEKNO", "0 54 -54"),
    ("BYYEARDAY", "0 367 -367"),
    ("BYMONTHDAY", "0 32 -32"),
    ("BYDAY", "0MO 54MO -MO MOMO M é"),
    ("BYHOUR", "-1 24"),
    ("BYMINUTE", "-1 60"),
    ("BYSECOND", "-1 61"),
    ("BYSETPOS", "0 367 -367"),
    ("WKST", "1MO"),
  )

  for value in values.words() {
    expect refusal("{key}={value}") == "\"{value}\" isn't a valid value for {key}"
  }
}
