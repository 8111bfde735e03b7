// What a barcode may be, and how a request's list of them is checked.
import error

pub type Barcode = Text
  where is_barcode(it),
    "must be 1 to 40 letters, digits, '-', '_' or '.', and begin with a letter or a digit"

fn is_barcode(text: Str) -> Bool {
  1 <= text.size <= 40
    and text[0] is not '-' | '_' | '.'
    and text.bytes.all(byte => byte is 'A'..='Z' | 'a'..='z' | '0'..='9' | '-' | '_' | '.')
}

pub spec fn are_distinct(barcodes: [Text]) -> Bool {
  every j in 0..barcodes.size {
    every i in 0..j { barcodes[i] != barcodes[j] }
  }
}

// Returns where each barcode is in a request's `samples`, or fails if one is there twice.
pub fn positions_of(barcodes: [Text]) -> Map<Text, Size> {
  claim succeeds == are_distinct(barcodes)
  claim if succeeds {
    (every at, barcode in barcodes { result.get(barcode) == some(at) })
      and every barcode, at in result { at < barcodes.size and barcodes[at] == barcode }
  }

  var positions = Map<Text, Size>()
  for at, barcode in barcodes {
    invariant every seen, i in positions { i < at and barcodes[i] == seen }

    if positions.has(barcode) {
      fail about_sample(at, error.bad_request("is given twice", code: "repeated_sample"))
    }

    positions[barcode] = at
  }

  positions
}

// This names the sample by its position, which keeps its barcode out of the log.
pub fn about_sample(at: Int, take refusal: error.Error) -> error.Error {
  error.with_field(refusal, "samples[{at}]")
}
