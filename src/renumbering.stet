// The table that leads from a problem's old tests to its new ones. layout.stet writes it, and
// saved.stet reads it back.
pub const file_name = "renumbering.csv"

pub const columns: List<Text> = ["old_input", "old_answer", "new_test", "visibility"]
