pub module

import ./reels { Reel }
import ./timeline { Timeline }

// How a shift went. Only the first machines have timelines if there were fewer batches than
// machines. The reels are in the rack's order, as they were left.
pub data Outcome { machines: Int, timelines: List<Timeline>, reels: List<Reel> }
