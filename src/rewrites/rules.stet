// The thresholds that every step of the search for rewrites goes by.

// Unchanged text of this length is an anchor, which ends a passage. A few words that a rewrite
// spares aren't one.
pub const anchor_length = 24

// A rewrite deletes at least this many characters, and adds as many.
pub const min_change = 30

pub fn is_enough_for_a_rewrite(cut: Int, typed: Int) -> Bool { min(cut, typed) >= min_change }

// A passage has to lose half of its text to be rewritten. By the same measure, a rewrite is over
// once half of its new text is gone, and what replaces that is another rewrite.
pub fn is_half_gone(length: Int, left: Int) -> Bool { left * 2 <= length }
