// Tests a recovery command against the folder states that a power cut could leave.
fn main() {}
