// The sheet that tells a technician which tubes go in each well of a plate.
import csv
import error
import server/http { Request, Response, SignedIn }
import server/sheets
import server/verbs { Verbs }
import ./access { Viewer }
import ./barcodes { Barcode }
import ./design { Design, Tube }
import ./plain_csv { is_plain }
import ./plates { PlateSize }
import ./state { database, State }

pub fn add_routes(edit router: http.Router<Text>) {
  router.read("GET /designs/:id/plates/:plate/sheet.csv", download)
  router.read("GET /designs/:id/runs/:run_id/plates/:plate/sheet.csv", download_for_run)
}

fn download(caller: SignedIn<Text>, request: Request, id: Str, plate: Int) -> Response {
  database.read(request, state => sheet_reply(state, access.viewer_for(caller), id, plate))
}

pub fn sheet_reply(state: State, viewer: Viewer, id: Str, plate: Int) -> Response {
  // Each plate of a lab's finished design has a sheet, which is made from that design.
  claim if access.own_plan(state, viewer, id) is some(plan)
      and plan.status is :ready(layout)
      and 1 <= plate <= plates.plate_count(layout.pools.size, plan.plate_size) {
    succeeds
      and identical(
        result,
        sheets.download(file_name(id, plate), sheet_for(layout, none, plan.plate_size, plate)),
      )
  } else {
    fails
  }

  plan = access.plan(state, viewer, id)
  layout = plan.ready_design()
  refuse_unknown_plate(layout, plan.plate_size, plate)
  sheets.download(file_name(id, plate), sheet_for(layout, none, plan.plate_size, plate))
}

fn file_name(id: Str, plate: Int) -> Text { "design-{id}-plate-{plate}.csv" }

fn refuse_unknown_plate(layout: Design, size: PlateSize, plate: Int) {
  if not 1 <= plate <= plates.plate_count(layout.pools.size, size) { fail error.not_found() }
}

fn download_for_run(
  caller: SignedIn<Text>,
  request: Request,
  id: Str,
  run_id: Str,
  plate: Int,
) -> Response {
  database.read(
    request,
    state => run_sheet_reply(state, access.viewer_for(caller), id, run_id, plate),
  )
}

pub fn run_sheet_reply(state: State, viewer: Viewer, id: Str, run_id: Str, plate: Int) -> Response {
  // Each of the design's plates has a sheet in a run, which is made from the design for its rack.
  claim if access.own_plan(state, viewer, id) is some(plan)
      and plan.status is :ready(layout)
      and access.own_run(state, viewer, id, run_id) is some(run)
      and 1 <= plate <= plates.plate_count(layout.pools.size, plan.plate_size) {
    succeeds
      and identical(
        result,
        sheets.download(
          run_file_name(run_id, plate),
          sheet_for(
            layout.for_rack(run.sample_count()),
            run.barcodes.value,
            plan.plate_size,
            plate,
          ),
        ),
      )
  } else {
    fails
  }

  (plan, run) = (access.plan(state, viewer, id), access.run(state, viewer, id, run_id))
  rack = plan.ready_design().for_rack(run.sample_count())
  refuse_unknown_plate(rack, plan.plate_size, plate)
  sheet = sheet_for(rack, run.barcodes.value, plan.plate_size, plate)
  sheets.download(run_file_name(run_id, plate), sheet)
}

fn run_file_name(run_id: Str, plate: Int) -> Text { "run-{run_id}-plate-{plate}.csv" }

// Some of a tube goes in a pool.
data Transfer { tube: Tube, pool: Size }

// How many times the design has this transfer on this plate.
spec fn times_wanted(transfer: Transfer, layout: Design, size: PlateSize, plate: Int) -> Int {
  pool = layout.pools.get(transfer.pool) else return 0
  if plates.plate_of(transfer.pool, size) == plate { pool.count_of(transfer.tube) } else { 0 }
}

// These are in the order of the tubes, so that each is opened just once.
fn transfers_for(layout: Design, size: PlateSize, plate: Int) -> List<Transfer> {
  claim every transfer: Transfer {
    result.count_of(transfer) == times_wanted(transfer, layout, size, plate)
  }

  claim every at in 1..result.size { result[at - 1].tube <= result[at].tube }

  var transfers = List<Transfer>()
  for number, pool in layout.pools {
    if plates.well_of(number, size).plate != plate { continue }

    spec before = transfers
    for at, tube in pool {
      invariant every transfer: Transfer {
        transfers.count_of(transfer)
          == before.count_of(transfer)
            + if transfer.pool == number { pool[..at].count_of(transfer.tube) } else { 0 }
      }

      transfers.push(Transfer { tube, pool: number })
    }
  }

  transfers.sort_by_int(transfer => transfer.tube)
  transfers
}

// A run's sheet has `barcodes`, and begins each line with one. A design's own has none.
spec fn heading_for(barcodes: [Barcode]?) -> [u8] {
  if barcodes is none { "tube,plate,well\r\n".bytes } else { "sample,tube,plate,well\r\n".bytes }
}

spec fn line_for(transfer: Transfer, barcodes: [Barcode]?, size: PlateSize) -> [u8] {
  line = signed_decimal(transfer.tube + 1)
    + [',']
    + signed_decimal(plates.plate_of(transfer.pool, size))
    + [',']
    + plates.name_of(transfer.pool, size)
    + "\r\n".bytes
  samples = barcodes else return line
  barcode = samples.get(transfer.tube) else return []
  barcode.bytes + [','] + line
}

fn sheet_for(layout: Design, barcodes: [Barcode]?, size: PlateSize, plate: Int) -> csv.Writer {
  require if barcodes is some(samples) { samples.size == layout.tubes }
  claim result.pending_text()
    == heading_for(barcodes)
      + transfers_for(layout, size, plate).flat_map(transfer => line_for(transfer, barcodes, size))

  var sheet = plain_csv.new()
  if barcodes is none {
    sheet.write_row(["tube", "plate", "well"])
  } else {
    sheet.write_row(["sample", "tube", "plate", "well"])
  }

  transfers = transfers_for(layout, size, plate)
  for done, transfer in transfers {
    invariant is_plain(sheet)
      and sheet.pending_text()
        == heading_for(barcodes)
          + transfers[..done].flat_map(earlier => line_for(earlier, barcodes, size))

    add_line(edit sheet, transfer, barcodes, size)
  }

  sheet
}

fn add_line(edit sheet: csv.Writer, transfer: Transfer, barcodes: [Barcode]?, size: PlateSize) {
  proved require is_plain(sheet)
  claim is_plain(sheet)
    and sheet.pending_text() == (old sheet).pending_text() + line_for(transfer, barcodes, size)

  named = plates.well_of(transfer.pool, size)
  if barcodes is some(samples) {
    sheet.write_row([samples[transfer.tube], "{transfer.tube + 1}", "{named.plate}", named.well])
  } else {
    sheet.write_row(["{transfer.tube + 1}", "{named.plate}", named.well])
  }
}
