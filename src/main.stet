// The command itself comes once there's a search for it to run.
import ./rules

fn main() {}
