// A pair of offsets in a heap's memory.
import ./header

// The bytes from `start` up to `end`, whatever they hold.
pub data Extent { start: Size, end: Size } where start <= end

pub fn Extent.length(self) -> Size { @end - @start }

// Whether it's long enough for a block of this size, with its header.
pub fn Extent.fits(self, size: Size) -> Bool { header.span_for(size) <= @length() }

pub fn Extent.has(self, offset: Size) -> Bool { @start <= offset < @end }
