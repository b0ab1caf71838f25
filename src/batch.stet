// Reads the analyst's batch of chargebacks.
import csv
import ./verdicts { Chargeback }

// Fails at the first invalid row, so that a damaged file is mended before any of it is screened.
pub fn parse(text: Str) -> List<Chargeback> {
  csv.decode<Chargeback>(text, ',', csv.RecordOptions { trim_cells: true })
}
