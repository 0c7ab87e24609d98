# Reviews

The owner has settled questions 1 to 10 below. For question 9, a list with three dates within 55 weeks
is now refused. The others stay as the program answered them. Both bugs are fixed.

## 2027-01-07, of feb0942: no bug found

### What I tried
- 2,000 random setups through the built command, against a model written outside Stet. Each had
  `compare` for two stores and `sales` in all three alignments, and one `spread`. They leaned toward
  leap days, year ends in February and March, and up to 25 holidays that collide. Every row agreed.
- Odd amounts, dates, ids, headers, line endings and encodings. Repeated and misspelled setup fields.
  The first and last years, and the largest amounts. Each was read rightly, or refused with a reason.
- Input through a link and a pipe, `spread`'s output fed back to it, and the README's example in a
  project of its own.
- Two years of daily sales for 10,000 stores with 158 holidays (7.3 million rows), which took 8 s.

### For the owner to decide
The program does each of these as README.md or NOTES.md says, but each could hurt a user. The worst
is first. NRF and CHAIN are the setups in examples/.

1. **Should a year be refused if last year is before a holiday's list starts?** Only a list's end is
   guarded. CHAIN lists Diwali from 2023, and the one before was on 2022-10-24. With the sales
   `North,2022-10-24,900` and `North,2023-10-23,100`, the report of 2023 compares an ordinary Monday
   with Diwali and shows growth of -88.89, with no warning. If such a holiday shuts the store, a day
   on which it was shut is used as a partner.
2. **Should a sales row that's there twice be noticed?** Rows for one store and date add up, so two
   exports that overlap are counted twice. With the 2025 rows of examples/sales.csv repeated, the
   chain's growth goes from -12.00 to 76.00, with no warning.
3. **With `same-date`, should a payday be swapped with a day that isn't one?** On NRF, 2023-04-15
   meets 2022-04-07, since 2022-04-15 was Good Friday. That follows the ticket's rule for swaps, but
   it's the false growth that the ticket set out to remove. It could have no partner instead.
4. **May a holiday's partner be in its own fiscal year?** If years end on the last Sunday of March
   and are named for their end, `compare` of 2024 pairs Easter 2024-03-31 with 2023-04-09, which is in
   week 2 of the same year. So that day's sales can be in both `like_for_like` and `last_year`.
5. **Should a holiday that shared its day last year still be matched?** With Valentine's Day listed
   before Ash Wednesday, both were on 2024-02-14. Ash Wednesday 2025 has `no_holiday_last_year`,
   and Valentine's Day 2025 meets the day that was both.
6. **Should rent from before a store opened all go to its first days?** On CHAIN with `--store West`,
   9000 from 2024-01-01 to 2024-03-04 is split 0.00, 0.00 and 9000.00. If it ends a day sooner, it's
   split 4857.14, 4000.00 and 142.86.

February 29 with `same-date` is already first in NOTES.md. On NRF, 2024-02-29 has `no_date_last_year`,
where the ticket's words alone would pair it with 2023-02-28, and so use that day twice.

## 2027-01-07, of c3f08fa: two small bugs, and no wrong figure

### What I tried
I looked where the review above didn't, so I didn't check the rules against a model again.
- The example setup and sales cut short at every byte, and a sales file replaced while it's read.
- CSV that resembles something else: stray quotes, thousands separators, repeated headers and columns,
  times in a date, and ids that look like formulas. Setup fields in the wrong place, and odd options.
- The library from another project. Sales built to be 10% above their partners showed 10.00 for the
  chain in every week, period and year of 2023 to 2025, in all three alignments.
- 100,000 stores (2 s), 5,000 stores with 340 holidays (1 s), 300,000 amounts over weekly periods with
  5,000 closures (17 s), and 55 million sales rows (13 s, and 8.5 GB of memory for a 1.2 GB file).

### Bugs
Each refuses a whole file, with exit code 1, against this line of NOTES.md: "Extra columns in the
amounts or sales file are ignored, and spaces around a cell are dropped."

1. **Spaces around a quoted cell aren't dropped.** Run `spread` on NRF with:

       first, last, id, amount
       2024-02-04, 2024-02-05, "rent, May", 100

   It should book 100.00 in period 1 of 2024, as it does without the space before the quote, or with
   the id `rent`. It says "an unquoted cell contains a quote, on line 2 (put the whole cell in quotes,
   and double any quote inside it)", though the cell is in quotes already. A space after a quote is
   refused too, as in the sales row `"North" ,2025-02-03,120`.
2. **Two extra columns with one name aren't ignored.** Run `sales` of 2025 on CHAIN with:

       store,date,amount,note,note
       North,2025-02-03,120,a,b

   It should report North's 120.00, as it does if the last column is called `memo`, since neither
   column is read. It says "two columns have the same name, on line 1". `spread` does the same.

### For the owner to decide
These add to the six above. None breaks a written rule, but each gives a misleading figure with no
warning. The worst is first.

7. **Should a year that's missing from the middle of a holiday's list be noticed?** Take 2024-10-31
   out of CHAIN's Diwali. With the sales `North,2024-10-31,900` and `North,2025-10-30,100`, the report
   of 2025 compares an ordinary day with Diwali and shows growth of -88.89. An empty list does the same
   in every year. Guarding a list's start, as in question 1, wouldn't catch the missing year.
8. **Should a file whose last line has no ending be noticed?** CSV allows that, so a file that's cut
   inside its last amount is read as whole. With `North,2025-02-03,1100.00`, and then
   `North,2024-02-05,1000.00` cut to `North,2024-02-05,10`, growth is 10900.00 and not 10.00.
9. **Should a holiday ever meet a day just six months earlier?** NOTES.md says to list two sales in a
   year as two holidays, but one list of both is accepted if they're 184 days or more apart. On CHAIN
   with a holiday listed on 2024-06-28, 2024-12-30, 2025-07-03 and 2026-01-05, `compare` of 2025 pairs
   2025-07-03 with 2024-12-30.
10. **Should a swap cross Christmas?** On CHAIN, `compare` of 2024 pairs Sunday 2024-12-22, the last
    before Christmas, with Tuesday 2023-12-26. That's within the 28 days, but hardly like for like.
