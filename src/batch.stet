// Reads the analyst's batch of chargebacks.
import csv
import ./spreadsheet
import ./verdicts { Chargeback }

pub fn parse(text: Str) -> List<Chargeback> {
  // **None left out.** The result is all that the CSV reader finds in the whole text, in order,
  // once its blank rows are cleared.
  claim if succeeds {
    any csv.decode_with<Chargeback>(given, _, _, _) returned rows {
      rows == result and any spreadsheet.clear_blank_rows(whole) returned cleared {
        whole == text and given == (cleared else text)
      }
    }
  }

  shape = spreadsheet.Shape {
    rows_name: "chargebacks",
    date_column: "filing_date",
    fits_column: is_date,
  }

  spreadsheet.parse<Chargeback>(text, shape)
}

fn is_date(text: Str) -> Bool { spreadsheet.read_date(text) is not none }
