// Two editions of a made-up specification, to show what the page does.
pub const first: Str = embed "first.txt"
pub const second: Str = embed "second.txt"
