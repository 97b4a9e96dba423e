// A specimen as text for an address, such as "iron_5000.0.0.5000.0.0_5000.0.0.5000.0.5000".
import ../rules/fern { Fern, Part, fewest_parts, most_parts }
import ../rules/frame { Frame }
import ./mineral { Mineral }
import ./specimen { Specimen }

pub fn encode(specimen: Specimen) -> Text {
  frames = specimen.fern.parts.map(part => part.frame.numbers().map(number => "{number}").join("."))
  "{specimen.mineral.name}_{frames.join("_")}"
}

pub fn decode(code: Str) -> Specimen? {
  (name, some(frames)) = code.cut('_') else return none
  var parts = List<Part>()
  for text in frames.split('_') { parts.push(Part { frame: try decode_frame(text) }) }
  if parts.size < fewest_parts or parts.size > most_parts { return none }
  Specimen { fern: Fern { parts }, mineral: try Mineral.from_name(name) }
}

fn decode_frame(text: Str) -> Frame? {
  [a, b, c, d, e, f] = text.split('.').list().map(number => number.to_int()) else return none
  Frame.exactly(try a, try b, try c, try d, try e, try f)
}

// However little of a code is lost from its end, what's left opens nothing.
pub proof fn a_cut_code_is_refused(specimen: Specimen, start: Str) {
  claim if encode(specimen).starts_with(start) and start != encode(specimen) {
    decode(start) is none
  }
}
