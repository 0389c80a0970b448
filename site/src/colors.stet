// Batches take these colors in turn. style.css has a class for each, from `batch-0` up.
pub const color_count = 6

pub fn color_of(batch: Size) -> Int { batch % color_count }
