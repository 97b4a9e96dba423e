// A specimen as text for an address, such as "43_iron_5000.0.0.5000.0.0_5000.0.0.5000.0.5000".
// A code begins with the size of the rest, which shows whether any of it has been lost.
import ../rules/fern { Fern, Part, fewest_parts, most_parts }
import ../rules/frame { Frame }
import ./mineral { Mineral }
import ./specimen { Specimen }

pub fn encode(specimen: Specimen) -> Text {
  frames = specimen.fern.parts.map(part => part.frame.numbers().map(number => "{number}").join("."))
  body = "{specimen.mineral.name}_{frames.join("_")}"
  "{body.size}_{body}"
}

pub fn decode(code: Str) -> Specimen? {
  (first, some(body)) = code.cut('_') else return none

  // An older link has no size, and begins with its mineral.
  size = first.to_int() else return decode_body(code)
  if body.size == size { decode_body(body) } else { none }
}

fn decode_body(body: Str) -> Specimen? {
  (name, some(frames)) = body.cut('_') else return none
  var parts = List<Part>()
  for text in frames.split('_') { parts.push(Part { frame: try decode_frame(text) }) }
  if parts.size < fewest_parts or parts.size > most_parts { return none }
  Specimen { fern: Fern { parts }, mineral: try Mineral.from_name(name) }
}

fn decode_frame(text: Str) -> Frame? {
  [a, b, c, d, e, f] = text.split('.').list().map(number => number.to_int()) else return none
  Frame.exactly(try a, try b, try c, try d, try e, try f)
}

// However little of a code is lost from its end, what's left opens nothing.
pub proof fn a_cut_code_is_refused(specimen: Specimen, start: Str) {
  claim if encode(specimen).starts_with(start) and start != encode(specimen) {
    decode(start) is none
  }
}
