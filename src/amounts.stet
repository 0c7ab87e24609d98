// The CSV file of amounts to spread.
import csv
import time { Date }
import ./csv_file { CsvFile, WrittenMoney }
import ./days { Span }

pub data Amount { id: Text, first: Date, last: Date, amount: WrittenMoney }
  where first.day_number() <= last.day_number(), "ends before it starts"

Amount is csv.Csv

pub fn Amount.dates(self) -> Span { Span { first: @first, last: @last } }

pub fn parse(take source: Text) -> List<Amount> { CsvFile<Amount>.new(source).rows() }
