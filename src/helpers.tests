// What the scenario tests share. They run the real server on a simulated network, disk and clock.
import json
import server/scenarios { Reply, TestClient, anonymous, as_user, becomes_true }
import ./main

pub fn with_server(scenario: fn()) {
  scenarios.run(main.main, settings: ["SEARCH_EFFORT=1"], scenario)
}

pub fn sign_up(name: Str) -> TestClient {
  as_user(name).with_login(anonymous().post("/join", "name={name}&password={name}+password", :form))
}

pub fn log_in(name: Str) -> TestClient {
  as_user(name)
    .with_login(anonymous().post("/login", "name={name}&password={name}+password", :form))
}

pub fn ask_for_design(
  lab: TestClient,
  tubes: Int,
  max_positives: Int,
  max_pool_size: Int,
  plate_size: Int? = none,
) -> Reply {
  var needs = json.object()
    .put("name", "{lab.name}'s screen")
    .put("tubes", tubes)
    .put("max_positives", max_positives)
    .put("max_pool_size", max_pool_size)
  if plate_size is some(size) { needs = needs.put("plate_size", size) }
  lab.post("/designs", needs.finish())
}

pub fn is_ready(lab: TestClient, id: Str) -> Bool {
  lab.get("/designs/{id}").text_at("status") == "ready"
}

// Asks for a design, waits until it's ready, and returns its id.
pub fn ready_design(
  lab: TestClient,
  tubes: Int,
  max_positives: Int,
  max_pool_size: Int,
  plate_size: Int? = none,
) -> Text {
  id = ask_for_design(lab, tubes, max_positives, max_pool_size, plate_size).text_at("id")
  expect becomes_true(1m, () => is_ready(lab, id))
  id
}

// The small design is for 9 tubes, at most one positive and pools of 3. Its wells have these tubes:
//
//           A1  A2  A3
//     A4     1   2   3
//     A5     4   5   6
//     A6     7   8   9
pub fn ask_for_small_design(lab: TestClient) -> Reply { ask_for_design(lab, 9, 1, 3) }

pub fn small_design(lab: TestClient) -> Text { ready_design(lab, 9, 1, 3) }

// The numbers of the tubes in each well, by its plate and name.
pub type Bench = Map<(Int, Text), List<Int>>

// Does what a technician would with the design's sheets, or with those of the run at this path.
pub fn pipette(lab: TestClient, id: Str, run: Str? = none) -> Bench {
  var bench: Bench = Map()
  for plate in 1..=lab.get("/designs/{id}").int_at("plate_count") {
    sheet = lab.get(
      if run is some(path) {
        "{path}/plates/{plate}/sheet.csv"
      } else {
        "/designs/{id}/plates/{plate}/sheet.csv"
      }
    )
    for line in sheet.body.lines()[1..] {
      cells = line.split(',').list()
      [tube, on_plate, well] =
        cells[Int(run is not none)..] else panic("a line ends with three cells")
      expect run is none or cells[0] == "S{tube}"
      expect on_plate == "{plate}"
      bench.get_or_insert((plate, well), []).push(tube.to_int() else panic("a tube is a number"))
    }
  }

  bench
}

// Makes a key, and returns its id and a client that signs in with it.
pub fn add_reader(lab: TestClient) -> (Text, TestClient) {
  wanted = json.object().put("label", "{lab.name}'s reader").put("password", "{lab.name} password")
  key = lab.post("/keys", wanted.finish())
  (
    key.text_at("id"),
    as_user("{lab.name}-reader").with_header("authorization", "Bearer {key.text_at("key")}"),
  )
}

// The barcodes from S1 up to `count`.
pub fn numbered(count: Int) -> List<Text> { List.filled_by(count, at => "S{at + 1}") }

pub fn start_run(lab: TestClient, id: Str, barcodes: [Text], name: Str = "") -> Reply {
  lab.post("/designs/{id}/runs", json.object().put("name", name).put("samples", barcodes).finish())
}

// Starts a run of the samples from S1 up to `count`, and returns its path.
pub fn new_run(lab: TestClient, id: Str, count: Int) -> Text {
  "/designs/{id}/runs/{start_run(lab, id, numbered(count)).text_at("id")}"
}

// The same on a new small design.
pub fn small_run(lab: TestClient, count: Int = 9) -> Text { new_run(lab, small_design(lab), count) }

// One well in a post. Tests make lists of these by `marked` or `read_plates`.
pub data Well is json.Json { plate: Int? = none, well: Text, result: Text }

// Each word of `text` is a well and a mark, as in "A5+ A6?", or else a mark for each well from A1,
// as in "-+--??". A mark is + for positive, - for negative, ? for inconclusive or . to leave the
// well out. A word names a plate only if it begins with one, as "2:A5-" does.
pub fn marked(text: Str) -> List<Well> {
  var wells = List<Well>()
  for word in text.words() {
    (prefix, after_prefix) = word.cut(':')
    (plate, rest) = (prefix.to_int(), after_prefix else word)
    name = rest.trim_chars(mark_set)
    for at, mark in rest[name.size..].bytes {
      well = if name.is_empty() { "A{at + 1}" } else { copy name }
      if mark != '.' { wells.push(Well { plate, well, result: result_for(mark) }) }
    }
  }

  wells
}

const mark_set = ascii_set("+-?.")

table result_for(mark: u8) -> Str {
  '+'  => "positive"
  '-'  => "negative"
  else => "inconclusive"
}

// Does what a plate reader would, or a faulty one if it's given other results to report. It lists
// the wells in the order that they were first pipetted, which isn't the order of the pools.
pub fn read_plates(
  bench: Bench,
  infected: [Int],
  if_infected: Str = "positive",
  otherwise: Str = "negative",
) -> List<Well> {
  bench.map(((plate, well), tubes) => {
    is_infected = tubes.any(tube => infected.has(tube))
    Well { plate, well, result: if is_infected { if_infected } else { otherwise } }
  })
}

fn body_of(wells: [Well], name: Str? = none) -> Text {
  body = json.object().put("wells", wells)
  if name is some(given) { body.put("name", given).finish() } else { body.finish() }
}

pub fn post_batch(sender: TestClient, id: Str, wells: [Well], name: Str? = none) -> Reply {
  sender.post("/designs/{id}/results", body_of(wells, name))
}

// A run's results can't have a name, so that's only for testing the refusal.
pub fn post_results(sender: TestClient, run: Str, wells: [Well], name: Str? = none) -> Reply {
  sender.post("{run}/results", body_of(wells, name))
}

pub fn post_rereads(sender: TestClient, run: Str, wells: [Well]) -> Reply {
  sender.post("{run}/rereads", body_of(wells))
}

data Retest is json.Json { sample: Text, result: Text }

// Each word of `text` is a barcode and then a mark, as in "S5+ S8-".
pub fn post_retests(sender: TestClient, run: Str, text: Str) -> Reply {
  samples = text.words().map(word => {
    last = word.size - 1
    Retest { sample: word[..last], result: result_for(word[last]) }
  })

  sender.post("{run}/retests", json.object().put("samples", samples).finish())
}

// Returns the path of a full run on a new small design, which has these results.
pub fn run_with(lab: TestClient, marks: Str) -> Text {
  run = small_run(lab)
  expect post_results(lab, run, marked(marks)).status() == 200
  run
}

// A run's status, and its positive, negative and retest lists, in a line.
pub fn outline(run: Reply) -> Text {
  lists = ["positive", "negative", "retest"].map(field => run.json_at(field).replace("\"", ""))
  "{run.text_at("status")} +{lists[0]} -{lists[1]} ?{lists[2]}"
}

// The names of the wells in one of a run's lists, with spaces between them.
pub fn wells_in(run: Reply, field: Str) -> Text {
  List.filled_by(run.int_at("{field}.size"), at => run.text_at("{field}.{at}.well")).join(" ")
}

// A refusal's status, its code and any field that it names, in a line.
pub fn refusal_in(reply: Reply) -> Text {
  summary = "{reply.status()} {reply.text_at("error")}"
  if reply.body.contains(`"field":`) { "{summary} {reply.text_at("field")}" } else { summary }
}
