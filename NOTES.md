# Notes

## Open questions about the spec
The spec is silent on these. Each has the answer that the program gives today.

- **What happens to an amount whose dates have no trading day,** such as rent during a refit? It still has to be booked, so it's spread by calendar days, and its pieces say so.
- **What is week 53 compared with?** Last year has no such week, so its ordinary days get no partner.
- **Which weeks line up in the year after a 53-week year?** Those that are 364 days apart, so week 1 meets week 2, as in the NRF's restated calendar. Matching by week number is an option.
- **What about a day whose usual partner was a holiday?** It takes the day that the holiday left free, even if that's another weekday, and the pair is marked as a swap.
- **May a holiday fall back on its weekday?** No. If last year's holiday was closed or didn't take place, it gets no partner.
- **Is "last year" always the last fiscal year?** For ordinary days it is. A holiday close to the year end meets the same holiday a year earlier, whichever fiscal year that fell in.
- **Are closures for one store or for many?** One. A chain uses one calendar, and a schedule (or a setup file) for each store.

## Rules that must always hold
1. Every date belongs to exactly one fiscal week, period and year.
2. A year is 52 or 53 whole weeks, and ends on the day that my year-end rule names.
3. The pieces of a spread amount add up to it, to the cent.
4. Each period gets its share by trading days, to within a cent.
5. No day from last year is used twice in one comparison.
6. Matching a holiday outranks matching a weekday.
7. A closed day is never compared, in either year.
