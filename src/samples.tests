// Inputs and helpers that several modules' tests share.
import ./braille

pub const english_text: Str = embed "../examples/english.table"

pub fn english() -> braille.Table { braille.Table.parse(english_text) }

// Shows cells as Unicode's braille patterns, and a blank cell as a space.
pub fn shown(cells: [braille.Cell]) -> Text {
  cells.map(cell => "{Char.of(0x2800 + u32(cell)) else '?'}").join("").replace("\u{2800}", " ")
}
