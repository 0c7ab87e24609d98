# Notes

## Open questions about the spec
None.

## Rules that must always hold
1. Every date belongs to exactly one fiscal week, period and year.
2. A year is 52 or 53 whole weeks, and ends on the day that my year-end rule names.
3. The pieces of a spread amount add up to it, to the cent.
4. Each period gets its share by trading days, to within a cent.
5. No day from last year is used twice in one comparison.
6. Matching a holiday outranks matching a weekday or a date.
7. A closed day is never compared, in either year.
8. A day is only compared with a day from last year.
9. No comparison, spread or sales report that I'm given depends on a listed holiday's days after its `through`.
10. An ordinary day's partner is never more than four weeks from its usual one.
11. An amount is booked as I wrote it, or else refused.
12. In every row of a sales report, the five columns add up to `sales`, to the cent.
13. Stores add up to the chain, and weeks to their period and year, so no sale of the year is lost or counted twice.
14. `like_for_like` and `last_year` always cover the same pairs of days, each of one store that was open and settled on both.
15. With `same-date`, a `date` match is always in the same month of the calendar year before.
16. A sales report goes by the partners that `compare --store` gives with the same alignment.
17. No holiday's list that's accepted has three dates within 55 weeks.
18. Spaces around a cell, and the names of extra columns, never change an answer or get a file refused.

## Other rules
- Dates run from the year 0 to 9999. Any of them can be located or spread over, but a year can't be listed or compared if that needs a date outside the range. A comparison looks back 546 days.
- Amounts may be negative. Pieces are rounded toward zero, and the cents left over go to those that lost the most, or to the earlier of two. So a refund mirrors its charge.
- An amount whose dates have no trading day, such as rent during a refit, is spread by calendar days, and its pieces say so.
- A period that an amount touches only on closed days gets a piece of 0.00.
- The week without a partner is always the year's last, week 53, even if `extra_week_period` lengthens an earlier period. Its ordinary days get no partner, except that with `same-date` its first day or two still have a usual partner in the last fiscal year.
- In the year after a 53-week year, weeks that are 364 days apart line up, so week 1 meets week 2, as in the NRF's restated calendar. Matching by week number is an option.
- With `same-date`, a day's usual partner is the same date a year earlier, or that month's last day if it has no such date. If that isn't in the last fiscal year, an ordinary day has no partner: `extra_week` in week 53, and otherwise `no_date_last_year`.
- A day whose usual partner was a holiday takes the day that the holiday left free, even on another weekday, if that's within 28 days of the usual partner. The pair is marked as a swap. A holiday whose own usual partner isn't in the last fiscal year leaves no day free.
- With `same-date`, February 28 and 29 have the same usual partner. The 28th gets it, and the 29th has `no_date_last_year`. The 29th does get it if the 28th has no use for it, being closed, a holiday or in another fiscal year. If last year's 28th was closed, both have `closed_last_year`.
- If a swap leads to a day that another day wants, a `date` match goes before a swap, and the earlier of two swaps before the later. The day that loses has `holiday_last_year`.
- A holiday never falls back on its weekday or date. If last year's was closed or didn't take place, it gets no partner.
- For an ordinary day, "last year" is the last fiscal year. A holiday also meets the same holiday 50 to 55 weeks earlier, whichever fiscal year that fell in. So in a year with two Easters, the second meets the first.
- A day that two holidays share counts only as the one that's listed first, though either can close the store. The other isn't matched in that year or the next, even if the first has no use for the day.
- A holiday's match is the last time that it took place, if that was last year and at most 546 days earlier. So listed dates have to be in order and more than 183 days apart, and each more than 385 days after the date two before it. Each day of a festival is a holiday of its own, and so is each sale of two in a year.
- Holidays need different names, and an offset is at most 365 days either way. A holiday on a weekend isn't moved to a weekday.
- If several amounts go past a holiday's `through`, the refusal names the first in the file, and the first listed holiday that refuses that one. A malformed amount is reported before any of them.
- A comparison is of one fiscal year. `--period` prints some of its rows, and never changes a partner.
- A chain has one calendar and one list of holidays. The setup's closures and closed weekdays shut every store, and a store's own add to them. A store is closed before it opened.
- A store is settled from its `opened` date plus `settling_days`. Only the sales report minds that.
- A sale counts in the first column that fits, of `closed`, `new_store`, `no_partner`, `unknown_last_year` and `like_for_like`. A day with no row is unknown, not zero.
- A day with no partner counts in `new_store` if the store wasn't yet settled on its usual partner, whichever fiscal year that's in. That's 371 days back with `same-week` after a 53-week year, the date a year earlier with `same-date`, and otherwise 364 days back.
- Capitals matter in a store's name. The sales file can't show spaces around one, so a row finds its store without them, and two stores' names have to differ by more than that.
- A sales report is only too large if a sum that it would print is outside -92233720368547758.08 to 92233720368547758.07. The order of the rows doesn't matter, and nor do days that it doesn't use. Growth is given however large it is.
- A sales report's refusals come in this order: a malformed row, the first row whose store is unknown, the year, and a sum that's too large. The year is refused even if there are no stores or no sales.
- An unknown field in the setup is refused.
- Spaces and tabs at either end of a cell are dropped even if they're inside its quotes.
- One bad amount refuses the whole file, and nothing is printed. Otherwise rows are printed as they're made, so a long table needs no more memory than its longest amount.
- An id, a store's name or a holiday's name that a spreadsheet would run as a formula is printed with a ' before it.
