// The kinds of text that people enter.

pub type Name = Text where not it.is_blank() and it.size <= 200, "must have 1 to 200 bytes"
pub type Remark = Text where not it.is_blank() and it.size <= 2_000, "must have 1 to 2,000 bytes"
