// What the store keeps for repeats of a post that adds a row, which is just the row's id. The whole
// reply would be too large, and would outlast the row.
import json { Json }
import server/http { Created, Reply, Response }

data Receipt is Json { id: Text }

pub fn of(id: Str) -> Response { Created(Receipt { id }).respond() }

pub fn id_in(kept: Response) -> Text {
  body = kept.bytes() else panic("a receipt is a plain response")
  receipt = json.decode<Receipt>(body) catch _ { panic("a receipt reads back") }
  receipt.id
}
