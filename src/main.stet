// A command that draws national teams into tournament groups. It does nothing yet.

fn main() -> u8 { 0 }
