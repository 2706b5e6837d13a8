// The command itself comes once there's a search for it to run.
import ./fairness

import ./rules
import ./allocation

fn main() {}
