// The file that has each sample's answer in a run, and what that rests on.
import csv
import server/http { Request, Response, SignedIn }
import server/sheets
import server/verbs { Verbs }
import ./access { Viewer }
import ./answers { Answer }
import ./barcodes { Barcode }
import ./plain_csv { is_plain }
import ./rows { Run }
import ./state { database, State }

pub fn add_routes(edit router: http.Router<Text>) {
  router.read("GET /designs/:id/runs/:run_id/answers.csv", download)
}

fn download(caller: SignedIn<Text>, request: Request, id: Str, run_id: Str) -> Response {
  database.read(request, state => answers_reply(state, access.viewer_for(caller), id, run_id))
}

pub fn answers_reply(state: State, viewer: Viewer, id: Str, run_id: Str) -> Response {
  // Each of a lab's runs has a file, which is made from what was saved.
  claim if access.own_run(state, viewer, id, run_id) is some(run) {
    succeeds and identical(result, sheets.download(file_name(run_id), sheet_for(run)))
  } else {
    fails
  }

  sheets.download(file_name(run_id), sheet_for(access.run(state, viewer, id, run_id)))
}

fn file_name(run_id: Str) -> Text { "run-{run_id}-answers.csv" }

spec fn line_for(barcode: Barcode, answer: Answer) -> [u8] {
  barcode.bytes + match answer {
    :pending => ",pending,\r\n".bytes
    :retest => ",retest,\r\n".bytes
    :positive(:pools) => ",positive,pools\r\n".bytes
    :positive(:retest) => ",positive,retest\r\n".bytes
    :negative(:pools) => ",negative,pools\r\n".bytes
    :negative(:retest) => ",negative,retest\r\n".bytes
  }
}

// The heading, and the lines of the run's first `count` samples.
spec fn text_for(run: Run, count: Int) -> [u8] {
  if not 0 < count <= run.answers.size { return "sample,answer,basis\r\n".bytes }
  text_for(run, count - 1) + line_for(run.barcodes.value[count - 1], run.answers[count - 1])
}

fn sheet_for(run: Run) -> csv.Writer {
  claim result.pending_text() == text_for(run, run.answers.size)

  var sheet = plain_csv.new()
  sheet.write_row(["sample", "answer", "basis"])
  for tube, answer in run.answers {
    invariant sheet.pending_text() == text_for(run, tube) and is_plain(sheet)

    add_line(edit sheet, run.barcodes.value[tube], answer)
  }

  sheet
}

fn add_line(edit sheet: csv.Writer, barcode: Barcode, answer: Answer) {
  proved require is_plain(sheet)
  claim is_plain(sheet)
    and sheet.pending_text() == (old sheet).pending_text() + line_for(barcode, answer)

  sheet.write_row([barcode, answer_name(answer), basis_name(answer)])
}

table answer_name(answer: Answer) -> Str {
  :pending     => "pending"
  :retest      => "retest"
  :positive(_) => "positive"
  :negative(_) => "negative"
}

fn basis_name(answer: Answer) -> Str {
  match answer {
    :pending | :retest => ""
    :positive(basis) | :negative(basis) => basis.name
  }
}
