import json { Json }

// A stretch of a text's bytes, or of a list's items. It stops just before `to`.
pub data Span is Json { from: Size, to: Size }

pub fn Span.has(self, at: Int) -> Bool { @from <= at < @to }

pub fn Span.size(self) -> Int { @to - @from }
