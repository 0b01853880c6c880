// The triangular grid that the tanks stand on. Rows run west to east and are numbered northward.
// Each row is shifted half a step east of the one below, which gives every site six neighbors.

pub data Site { column: Int, row: Int }

pub fn Site.label(self) -> Text { "column {@column}, row {@row}" }
