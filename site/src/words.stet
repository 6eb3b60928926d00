// What the page calls things, and what it says about them.

pub fn tank_name(index: Int) -> Text { ["A", "B", "C", "D", "E"][index] }
