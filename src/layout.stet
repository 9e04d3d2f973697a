// The columns that the bridge, the curves and the preview share, so that they line up.

pub const screen_columns = 80
pub const screen_rows = 24

// The columns to the left of the deck are for the queue and for labels.
pub const deck_start = 16
pub const cell_columns = 4

pub fn cell_start(cell: Int) -> Int { deck_start + cell * cell_columns }

// The column of a truck's middle, and of the last digit of a number for that cell.
pub fn cell_middle(cell: Int) -> Int { cell_start(cell) + 1 }

pub fn gauge_letter(index: Size) -> Str { ["A", "B", "C"][index] }
