// holdwatch says which parts to hold. It has no commands yet.
fn main() -> u8 { 0 }
