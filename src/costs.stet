// Facts about the machine that several passes are tuned to. They affect only speed.

// One prefetch brings in this many bytes.
pub const cache_line = 64

// Reading through a gap of this many bytes costs about as much as another system call.
pub const cheap_gap = 4096
