# Notes

## Open questions
SPEC.md names no standard. Its example is an iCalendar RRULE, so the package follows RFC 5545, section 3.3.10. These are the choices that the owner may want to change.
- **Is a start that doesn't match its rule an occurrence?** Here it isn't, and it uses none of the count. The RFC leaves such a series undefined.
- **Does an excluded occurrence use up the count?** Here it does, as in the RFC, so canceling one of ten lessons doesn't add an eleventh.
- **Is a time that a clock change skips a "date that doesn't exist"?** Here it isn't. Occurrences are wall-clock times, so a daily 02:30 is listed and counted on every day, and the caller turns it into an instant.

## Rules that must always hold
1. I get every date that my rule describes, and no other.
2. Each occurrence is later than the one before it, so nothing happens twice.
3. A date that doesn't exist, such as February 30, is skipped, and doesn't use up the count.
4. Nothing occurs before the start, after the end date, beyond the count, or at a time that I excluded.
5. The two halves of a split together give exactly the original occurrences.
6. A search that finds nothing stops at my horizon and says so. It never says that a series has ended while more is to come.
7. A rule whose parts don't fit together is refused, with the reason.
