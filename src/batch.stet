// Reads the analyst's batch of chargebacks.
import csv
import ./spreadsheet
import ./verdicts { Chargeback }

pub fn parse(text: Str) -> List<Chargeback> {
  // **None left out.** The result is all that the CSV reader finds in the whole text, in order.
  claim if succeeds {
    any csv.decode_with<Chargeback>(given, _, _, _) returned rows {
      given == text and rows == result
    }
  }

  shape = spreadsheet.Shape { rows_name: "chargebacks", date_column: "filing_date", is_date }
  spreadsheet.parse<Chargeback>(text, shape)
}

fn is_date(text: Str) -> Bool { spreadsheet.read_date(text) is not none }
