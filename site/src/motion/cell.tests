// A test that calls this is run twice: in the wide cell, and in the upright one.
pub fn either_cell() -> Cell { Cell { is_upright: each(false, true) } }
