# Reviews

## 2027-01-07, of feb0942: no bug found

### What I tried
- 2,000 random setups through the built command, against a model written outside Stet. Each had
  `compare` for two stores and `sales` in all three alignments, and one `spread`. They leaned toward
  leap days, year ends in February and March, and up to 25 holidays that collide. Every row agreed.
- Odd amounts, dates, ids, headers, line endings and encodings. Repeated and misspelled setup fields.
  The first and last years, and the largest amounts. Each was read rightly, or refused with a reason.
- Input through a link and a pipe, `spread`'s output fed back to it, and the README's example in a
  project of its own.
- Two years of daily sales for 10,000 stores with 158 holidays (7.3 million rows), which took 8 s.

### For the owner to decide
The program does each of these as README.md or NOTES.md says, but each could hurt a user. The worst
is first. NRF and CHAIN are the setups in examples/.

1. **Should a year be refused if last year is before a holiday's list starts?** Only a list's end is
   guarded. CHAIN lists Diwali from 2023, and the one before was on 2022-10-24. With the sales
   `North,2022-10-24,900` and `North,2023-10-23,100`, the report of 2023 compares an ordinary Monday
   with Diwali and shows growth of -88.89, with no warning. If such a holiday shuts the store, a day
   on which it was shut is used as a partner.
2. **Should a sales row that's there twice be noticed?** Rows for one store and date add up, so two
   exports that overlap are counted twice. With the 2025 rows of examples/sales.csv repeated, the
   chain's growth goes from -12.00 to 76.00, with no warning.
3. **With `same-date`, should a payday be swapped with a day that isn't one?** On NRF, 2023-04-15
   meets 2022-04-07, since 2022-04-15 was Good Friday. That follows the ticket's rule for swaps, but
   it's the false growth that the ticket set out to remove. It could have no partner instead.
4. **May a holiday's partner be in its own fiscal year?** If years end on the last Sunday of March
   and are named for their end, `compare` of 2024 pairs Easter 2024-03-31 with 2023-04-09, which is in
   week 2 of the same year. So that day's sales can be in both `like_for_like` and `last_year`.
5. **Should a holiday that shared its day last year still be matched?** With Valentine's Day listed
   before Ash Wednesday, both were on 2024-02-14. Ash Wednesday 2025 has `no_holiday_last_year`,
   and Valentine's Day 2025 meets the day that was both.
6. **Should rent from before a store opened all go to its first days?** On CHAIN with `--store West`,
   9000 from 2024-01-01 to 2024-03-04 is split 0.00, 0.00 and 9000.00. If it ends a day sooner, it's
   split 4857.14, 4000.00 and 142.86.

February 29 with `same-date` is already first in NOTES.md. On NRF, 2024-02-29 has `no_date_last_year`,
where the ticket's words alone would pair it with 2023-02-28, and so use that day twice.
