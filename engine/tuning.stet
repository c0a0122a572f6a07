// Sizes that only affect speed. Tests make them small, to reach all of the code with few records.
pub data Tuning {
  // The fewest records that a shard is worth making for.
  shard_size: u16 = 8192,
  // With so few slots on one side of a block, testing each pair is quicker than dividing it.
  few: u8 = 64,
  // Searching a group costs about as much as checking this many pairs for each of its records.
  checks_per_record: u16 = 2048,
  // A field with so few different values is sorted by counting.
  few_values: u16 = 2048,
} where shard_size > 0 and few > 0 and 0 < few_values <= 1 << 15

// How many records to give each pass of a parallel loop over the whole list.
pub fn Tuning.batch_size(self) -> Size { 16 * Int(@shard_size) }

// How many records ahead to prefetch.
pub const lookahead = 32
