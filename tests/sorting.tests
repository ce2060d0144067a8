// Sorting a batch by its packets' labels, as a user of the package does.

import swell
import ../model { sea_from }

fn record_a() -> List<i32> { sea_from(0, 3000) }
fn record_b() -> List<i32> { sea_from(3000, 3000) }

test "labels tell two records apart, even if they have the same id and length" {
  expect swell.inspect(swell.encode(record_a())[0]) != swell.inspect(swell.encode(record_b())[0])
}
