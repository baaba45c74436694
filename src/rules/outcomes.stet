// What decoding a grid has to come to, for the claims.
part of outcomes

pub spec fn Outcome.is_for(self, code: Grid) -> Bool {
  match self {
    :decoded(decoded) => decoder.decode(code) returns own and own == decoded
    :refused(refusal) => decoder.decode(code) fails refusal
    :micro_code(_) | :lone_target => false
  }
}
