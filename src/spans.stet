// A stretch of the log to zoom in on.

// The numbers of its first and last edits, which both belong to it.
pub data Span { first: Size, last: Size } where 1 <= first <= last

// The version before the span.
pub fn Span.start(self) -> Size { @first - 1 }

pub fn Span.has_version(self, version: Int) -> Bool { @start() <= version <= @last }
