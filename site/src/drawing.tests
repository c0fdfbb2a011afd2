// Helps a drawn test to build its text from the numbers that it's given.

pub type Few = Int where 0 <= it <= 3

pub fn pick(choices: [Text], number: u8) -> Text { choices[number % choices.size] }
