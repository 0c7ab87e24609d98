# Notes

## Open questions about the spec
None.

## Rules that must always hold
1. Every date belongs to exactly one fiscal week, period and year.
2. A year is 52 or 53 whole weeks, and ends on the day that my year-end rule names.
3. The pieces of a spread amount add up to it, to the cent, and each period gets its share by trading days, to within a cent.
4. No day from last year is used twice in one comparison.
5. Matching a holiday outranks matching a weekday or a date. A holiday never falls back on those, so if last year's was closed or didn't take place, it gets no partner.
6. A closed day is never compared, in either year.
7. A day is only compared with a day from last year. That's the last fiscal year or, for a holiday, also 50 to 55 weeks earlier, whichever fiscal year that fell in.
8. An ordinary day's partner is never more than four weeks from its usual one.
9. With `same-date`, a `date` match is always in the same month of the calendar year before.
10. No holiday's list that's accepted has three dates within 55 weeks.
11. No comparison, spread or sales report that I'm given depends on a listed holiday's days after its `through`.
12. No sale of the year is lost or counted twice. In every row of a sales report the five columns add up to `sales`, to the cent. Stores add up to the chain, and weeks to their period and year.
13. A sales report goes by the partners that `compare --store` gives with the same alignment. `like_for_like` and `last_year` always cover the same pairs of days, each of one store that was open and settled on both.
14. An amount is booked as I wrote it, or else refused.
15. The names of extra columns, and spaces or tabs at either end of a cell, even inside its quotes, never change an answer or get a file refused. The one exception is a row of quoted spaces, which isn't taken to be blank.

## Other rules
The setup:
- An unknown field is refused.
- A holiday's offset is at most 365 days either way. A holiday on a weekend isn't moved to a weekday, and each day of a festival is a holiday of its own.
- Capitals matter in a store's name. A sales row finds its store without the spaces or line breaks around either name, so two stores' names have to differ by more than those.

Spreading:
- Pieces are rounded toward zero, and the cents left over go to those that lost the most, or to the earlier of two. So a refund mirrors its charge.
- One bad amount refuses the whole file. A malformed amount is reported first. Otherwise the refusal names the first amount in the file that goes past a `through`, and the first listed holiday that refuses that one.

Comparing:
- A comparison is of one fiscal year. `--period` prints some of its rows, and never changes a partner.
- The week without a partner is always the year's last, week 53, even if `extra_week_period` lengthens an earlier period.
- A holiday whose own usual partner isn't in the last fiscal year leaves no day free for a swap.
- If two holidays share a day, either can close the store. The one that's listed later isn't matched in that year or the next, even if the first has no use for the day.
- With `same-date`, February 29 gets last year's 28th if this year's 28th has no use for it, being closed, a holiday or in another fiscal year. If last year's 28th was closed, both have `closed_last_year`.

Sales:
- A report is only too large if a sum that it would print is outside -92233720368547758.08 to 92233720368547758.07. The order of the rows doesn't matter, and nor do days that it doesn't use. Growth is given however large it is.
- Refusals come in this order: a malformed row, the first row whose store is unknown, the year, and a sum that's too large. The year is refused even if there are no stores or no sales.

Printing:
- A command that's refused prints no rows. Otherwise rows are printed as they're made, so a long table needs no more memory than its longest amount.
- An id, a store's name or a holiday's name that a spreadsheet would run as a formula is printed with a ' before it.
