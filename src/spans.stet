// The numbered steps from `start` up to `end`, which isn't one of them.
pub data Span { start: Int, end: Int } where 0 <= start <= end

pub fn Span.count(self) -> Int { @end - @start }

pub fn Span.has(self, step: Int) -> Bool { @start <= step < @end }
