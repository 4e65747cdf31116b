// Loads saves that the pool didn't just write.

import /pooler { Pool }

// This was written before `load` tested orders and waiting copies. It has a copy in each place.
const first_layout: [u8] = embed "first_layout.json"

test "a save from the first version loads as it was" {
  expect Pool.load(first_layout).save().bytes == first_layout.trim()
}
