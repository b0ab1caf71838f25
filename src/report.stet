// The report, which is CSV with a row for each chargeback.
import csv
import printf
import ./verdicts { Chargeback, HoldReason, Verdict }

pub const usual_headings: List<Text> = [
  "transaction_id", "reason_code", "filing_date", "decision", "days", "deadline", "reason",
]

// `kept` has the names of the batch's columns that follow the usual ones.
pub fn header(kept: [Text] = []) -> Text { line(usual_headings + kept) }

// `kept` has the chargeback's cells in those columns.
pub fn row(chargeback: Chargeback, verdict: Verdict, kept: [Text] = []) -> Text {
  filed: List<Text> = [
    chargeback.transaction_id,
    chargeback.reason_code,
    "{chargeback.filing_date}",
  ]
  decided: List<Text> = match verdict {
    :accepted(_) => ["accepted", "", "", ""]
    :rejected(late, _) => [
      "rejected",
      "{late.days}",
      "{late.deadline}",
      "late from the {late.runs_from.name} on {late.start}",
    ]
    :held(reason) => ["held", "", "", explain(reason)]
  }

  text = line(filed + decided + kept)
  match verdict {
    :accepted(some(date)) => add_to_reason(text, "supplied delivery {date}")
    :rejected(_, some(date)) => add_to_reason(text, "; supplied delivery {date}")
    else => text
  }
}

// The CSV writer would quote every cell in a row that has a semicolon, in case a formula follows
// it. These words are our own and need no quotes, so they're added to the row once it's written.
fn add_to_reason(text: Str, words: Str) -> Text {
  end = end_of_reason(text)
  "{text[..end]}{words}{text[end..]}"
}

// Returns where the reason ends in a row that has been written, before any closing quote.
fn end_of_reason(text: Str) -> Int {
  var cells = 0, is_quoted = false
  for at, byte in text.bytes {
    if byte == '"' { is_quoted = not is_quoted }
    if not is_quoted and byte is ',' | '\n' { cells += 1 }
    if cells == usual_headings.size {
      return if text[at - 1] == '"' { at - 1 } else { at }
    }
  }

  panic("a row has a reason")
}

fn explain(reason: HoldReason) -> Text {
  match reason {
    :filed_in_future => "filed in the future"
    :unknown_reason_code => "no rule for this reason code"
    :lookup_failed(message) => message
    :not_looked_up => "not looked up, because the acquirer stopped answering"
    :no_authorization => "no authorization record"
    :no_delivery => "no delivery record"
    :filed_before_transaction => "filed before the transaction date"
    :delivered_before_transaction => "delivery is dated before the transaction"
    :delivered_in_future => "delivery is dated in the future"
    :supplied_before_transaction => "supplied delivery is dated before the transaction"
  }
}

// Ids, codes and kept columns come from outside, so a spreadsheet mustn't run one as a formula, nor
// a terminal obey its control characters.
pub fn line(cells: [Text]) -> Text {
  var writer = csv.Writer.for_people(',', line_ending: :lf)
  writer.write_row(cells.map(cell => printf.replace_control_chars(cell)))
  writer.take_text()
}
