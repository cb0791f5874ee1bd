// An ordered map keyed by several columns, which answers conditions on any of them by leaping over
// the keys that can't match.

pub module
