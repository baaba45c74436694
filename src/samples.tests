// The sample codes that the tests share, and the ways that they're damaged.
import ./encoder { Code, byte_segment, encode, kanji_segment }

pub type SmallVersion = Int where 1 <= it <= 4

pub type Kind = intact | scratched | kanji | too_large | ruined | micro

pub data Recipe { text: Text = "pay", version: Int = 2, level: Int = 1, mask: Int = 3 }

table usual_recipe(kind: Kind) -> Recipe {
  :scratched        => Recipe { version: 1 }
  :ruined or :kanji => Recipe { version: 1, level: 0, mask: 0 }
  else              => Recipe {}
}

pub fn Kind.code(self) -> Code { @code_from(usual_recipe(self)) }

// A ruined code takes only its mask from the recipe, and a Micro QR or too large one takes nothing.
pub fn Kind.code_from(self, recipe: Recipe) -> Code {
  Recipe { text, version, level, mask } = recipe
  bits = byte_segment(text, version)
  match self {
    :intact => encode(bits, version, level, mask)
    :scratched => with_long_scratch(encode(bits, version, level, mask))
    :kanji => encode(bits + kanji_segment, version, level, mask)
    :too_large => encoder.noise_code(26)
    :ruined => ruined_code(1, 0, mask)
    :micro => encoder.code_from_rows(encoder.micro_frame)
  }
}

// Any of those kinds, or an intact code in an unusual shape. Between them, they give each sort of
// report.
pub type Specimen = usual(Kind) | unusual(Shape)
pub type Shape = with_blank_row | larger | cut_off

pub fn Specimen.code(self) -> Code {
  match self {
    :usual(kind) => kind.code()
    :unusual(shape) => shape.code()
  }
}

pub fn Shape.code(self) -> Code {
  match self {
    :with_blank_row => Kind.intact.code_from(Recipe { version: 1, mask: 6 })
    :larger => Kind.intact.code_from(Recipe { version: 10 })
    :cut_off => Kind.intact.code()[..8].map(row => copy row[..8])
  }
}

// Its patterns and format are right, but its codewords just count up.
pub fn ruined_code(version: Int, level: Int, mask: Int) -> Code {
  encoder.draw(List.filled_by(encoder.total_codewords[version - 1], i => i), version, level, mask)
}

// Makes one square of the data wrong, which any code can repair.
pub fn add_scratch(edit code: Code) { code[10][10] = not code[10][10] }

fn with_long_scratch(take code: Code) -> Code {
  for x in 9..13 { code[12][x] = not code[12][x] }
  code
}
