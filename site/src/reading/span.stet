import json { Json }

// A stretch of a text's bytes, or of a list's items. It stops just before `to`.
pub data Span is Json { from: Size, to: Size }

pub fn Span.has(self, at: Int) -> Bool { @from <= at < @to }

pub fn Span.size(self) -> Int { @to - @from }

// The stretches that are left between two positions when the cuts are taken out.
pub fn between(from: Int, cuts: [Span], to: Int) -> List<Span> {
  List.filled_by(cuts.size + 1, n => Span {
    from: if n == 0 { from } else { cuts[n - 1].to },
    to: if n == cuts.size { to } else { cuts[n].from },
  })
}
