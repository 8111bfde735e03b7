// The file that has each sample's answer in a run, and what that rests on.
import csv
import server/http { Request, Response, SignedIn }
import server/sheets
import server/verbs { Verbs }
import ./access { Viewer }
import ./answers { Answer }
import ./state { database, Run, State }

pub fn add_routes(edit router: http.Router<Text>) {
  router.read("GET /designs/:id/runs/:run_id/answers.csv", download)
}

fn download(caller: SignedIn<Text>, request: Request, id: Str, run_id: Str) -> Response {
  database.read(request, state => answers_reply(state, access.viewer_for(caller), id, run_id))
}

pub fn answers_reply(state: State, viewer: Viewer, id: Str, run_id: Str) -> Response {
  sheets.download("run-{run_id}-answers.csv", sheet_for(access.run(state, viewer, id, run_id)))
}

fn sheet_for(run: Run) -> csv.Writer {
  var sheet = csv.Writer.for_programs(',')
  sheet.write_row(["sample", "answer", "basis"])
  for tube, answer in run.answers {
    sheet.write_row([run.barcodes.value[tube], answer_name(answer), basis_name(answer)])
  }

  sheet
}

table answer_name(answer: Answer) -> Str {
  :pending     => "pending"
  :retest      => "retest"
  :positive(_) => "positive"
  :negative(_) => "negative"
}

fn basis_name(answer: Answer) -> Str {
  match answer {
    :pending | :retest => ""
    :positive(basis) | :negative(basis) => basis.name
  }
}
