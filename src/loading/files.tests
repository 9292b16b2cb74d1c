// The four kinds of file, so that a test can try a rule on each of them.
import shop/crib { Crib }
import ./sheets { read_crib, read_fitted, read_reels, read_wires }

pub const reel_header = "reel,color,gauge,length_mm\n"
pub const wire_header = "order,color,gauge,length_mm,left_applicator,right_applicator\n"
pub const crib_header = "applicator,count\n"
pub const fitted_header = "machine,left_applicator,right_applicator\n"

// In `row`, # stands for the row's number.
pub table File | header: Str   | row: Str {
  reels        | reel_header   | "R#,red,1,5"
  orders       | wire_header   | "H#,red,1,5,A,B"
  crib         | crib_header   | "A#,1"
  fitted       | fitted_header | "#,A,B"
}

// Returns how many rows were read, or else why the file was refused. Only a fitted file is held
// against the machines and what's owned.
pub fn File.read(self, text: Str, machines: Int = 1000, maybe_owned: Crib? = none) -> Text {
  rows = match self {
    :reels => read_reels(text).size
    :orders => read_wires(text).size
    :crib => read_crib(text).counts.size
    :fitted => read_fitted(text, machines, maybe_owned).presses.size
  } catch e {
    return e.message
  }

  "read {rows}"
}

pub fn File.columns(self) -> List<Text> { @header.trim().split(',').map(column => "{column}") }

// Every character that counts as blank and may be in a name.
pub fn spaces() -> List<Char> {
  chars = List.filled_by(0x10000, code => code).filter_map(code => Char.of(u32(code)))
  chars.filter(char => "{char}".is_blank() and not char.is_unsafe_to_print())
}
