// A made-up specification, to show what the page does.
pub const first: Str = embed "first.txt"
