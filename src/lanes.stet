// Vector code works on several words at once, one in each lane.

// This many words fill an AVX-512 register, and a bit for each lane fills a u8.
pub const lane_count = 8

pub type Lanes = [u64; lane_count]
