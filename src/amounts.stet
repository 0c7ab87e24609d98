// The CSV file of amounts to spread.
import csv
import time { Date }
import ./days { Span }
import ./spreading { Money }

pub data Amount { id: Text, first: Date, last: Date, amount: Money }
  where first.day_number() <= last.day_number(), "ends before it starts"

Amount is csv.Csv

pub fn Amount.dates(self) -> Span { Span { first: @first, last: @last } }

pub fn parse(text: Str) -> List<Amount> {
  csv.decode<Amount>(text, ',', csv.RecordOptions { trim_cells: true })
}
