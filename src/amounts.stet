// The CSV file of amounts to spread.
import csv
import format
import time { Date }
import ./csv_file { cell_options }
import ./days { Span }
import ./spreading { Money }

pub data Amount { id: Text, first: Date, last: Date, amount: WrittenMoney }
  where first.day_number() <= last.day_number(), "ends before it starts"

Amount is csv.Csv

// An amount's cell. Money's own reader takes 1.500 for 1.50, though its writer may have meant 1500.
pub data WrittenMoney { money: Money }

fn WrittenMoney.read(text: Str) -> WrittenMoney? {
  fraction = text.cut('.').1 else ""
  if fraction.size > Money.places or text.has('e') or text.has('E') { return none }
  WrittenMoney { money: try Money.read(text) }
}

pub WrittenMoney is csv.Csv {
  fn put_to(self, edit out: csv.Out, _: format.Levels) { out.put_text(@money.text()) }

  fn get_from<I: format.Reader of csv.In>(edit input: I, _: format.Levels) -> WrittenMoney? {
    text = try input.text_to_read()
    misfit: Str = if text.is_empty() {
      "is empty, but must be a number with at most 2 decimal places"
    } else {
      "must be a number with at most 2 decimal places"
    }

    input.read_or_unfit(WrittenMoney.read(text), misfit)
  }
}

pub fn Amount.dates(self) -> Span { Span { first: @first, last: @last } }

pub fn parse(take source: Text) -> List<Amount> {
  csv.decode<Amount>(csv_file.tidy<Amount>(source), ',', cell_options)
}
