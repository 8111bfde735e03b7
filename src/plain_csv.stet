// The form of CSV that the pipetting sheets and the export share.
import csv

pub fn new() -> csv.Writer {
  claim is_plain(result) and result.pending_text().is_empty()

  csv.Writer.for_programs(',')
}

// Whether `sheet` writes cells as they are, between commas, and ends each line with CR LF.
pub spec fn is_plain(sheet: csv.Writer) -> Bool {
  not sheet.escapes_formulas() and sheet.separator_byte() == ',' and sheet.row_ending() is :crlf
}
