// The sheet that tells a technician which tubes go in each well of a plate.
import csv
import error
import server/http { Request, Response, SignedIn }
import server/sheets
import server/verbs { Verbs }
import ./access
import ./design { Design, Tube }
import ./plates { PlateSize, Well }
import ./state { database }

pub fn add_routes(edit router: http.Router<Text>) {
  router.read("GET /designs/:id/plates/:plate/sheet.csv", download)
}

fn download(caller: SignedIn<Text>, request: Request, id: Str, plate: Int) -> Response {
  database.read(request, state => {
    plan = access.plan(state, access.viewer_for(caller), id)
    layout = plan.ready_design()
    if not 1 <= plate <= plates.plate_count(layout.pools.size, plan.plate_size) {
      fail error.not_found()
    }

    sheets.download("design-{id}-plate-{plate}.csv", sheet_for(layout, plan.plate_size, plate))
  })
}

// There's a line for each transfer, in the order of the tubes, so that each is opened just once.
fn sheet_for(layout: Design, size: PlateSize, plate: Int) -> csv.Writer {
  var transfers = List<(Tube, Well)>()
  for number, pool in layout.pools {
    well = plates.well_of(number, size)
    if well.plate == plate {
      for tube in pool { transfers.push((tube, well)) }
    }
  }

  transfers.sort_by_int(((tube, _)) => tube)

  var sheet = csv.Writer.for_programs(',')
  sheet.write_row(["tube", "plate", "well"])
  for (tube, well) in transfers { sheet.write_row(["{tube + 1}", "{plate}", well.name()]) }
  sheet
}
