// When a run has so many suspects that its votes can't be trusted.

// Whoever loses a vote is a suspect. So with fewer, every winner had more than half of the cores.
pub fn needs_warning(suspects: Size, core_count: Size) -> Bool { 2 * suspects >= core_count }
