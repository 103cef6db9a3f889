// Checks a volume of a million receipts: quiet, busy and damaged.

import ../bench/main as bench

fn main() { bench.run(1_000_000) }
