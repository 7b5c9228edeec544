// A few random records, which are full of ties, rival peaks and reasons to have no answer.

import choices { Design, Nest, Record }
import random
import ./build { to_record }

pub const nested = Design {
  attributes: ["x", "y"],
  nests: [Nest { name: "pair", members: ["0", "1"] }],
}

pub fn tiny_records(seed: Int) -> List<Record> {
  var rng = random.new(seed)
  List.filled_by(rng.between(4, 9), _ => {
    to_record(List.filled_by(3, _ => (rng.below(10), rng.below(10))), rng.below(3))
  })
}
