// The most of something that a miner may hold. The settings, the tree and a save all have these.
pub type Limit = Int where it >= 1
