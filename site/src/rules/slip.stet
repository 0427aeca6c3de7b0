// Putting together the changes that several tabs have made to the book. book/saving.stet says why
// they're kept on slips, and for how long.
import json { Json }
import ./entry { Entry }
import ./journal { Journal, Leaf, without_last_gap }

// One change to the book: this morning was written, or was torn out.
pub data Slip { leaf: Leaf, is_torn_out: Bool } where leaf.day >= 1

pub Slip is Json { is_saved = true }

// Whether this slip makes an earlier one out of date. It does if they're about the same morning, or
// if the earlier one wrote another morning for this day. One that tore out another morning still
// stands, or a late save could bring that morning back.
pub fn Slip.overrules(self, earlier: Slip) -> Bool {
  earlier.leaf == @leaf or (earlier.leaf.day == @leaf.day and not earlier.is_torn_out)
}

// The book with all of these changes in it, whichever of them it had already. The slips are in the
// order that they were made, and without any that were overruled.
pub fn amended(book: Journal, slips: [Slip]) -> Journal {
  claim every day: Size { result.entry(day) == amended_entry(book, day, slips) }

  last_day = max(book.newest_day(), slips.map(slip => slip.leaf.day).max() else 0)
  entries = List.filled_by(last_day, i => amended_entry(book, i + 1, slips))
  Journal { entries: without_last_gap(entries) }
}

fn amended_entry(book: Journal, day: Int, slips: [Slip]) -> Entry? {
  spec written = slips.filter(it => it.leaf.day == day and not it.is_torn_out)
  spec torn_out = slips.filter(it => it.leaf.day == day and it.is_torn_out)

  // A morning is only lost if it was torn out, or if two were written for its day.
  claim if book.entry(day) is some(saved) and result != saved {
    torn_out.any(it => it.leaf.entry == saved) or written.any(it => it.leaf.entry == saved)
  }

  claim written.is_empty() or result is not none

  // A morning is only there if it's just been written, or was in the book and wasn't torn out.
  claim if result is some(kept) {
    written.any(it => it.leaf.entry == kept)
      or (book.entry(day) == kept and torn_out.all(it => it.leaf.entry != kept))
  }

  that_day = slips.filter(it => it.leaf.day == day)

  // A saved morning that no slip is about stays. Nobody has torn it out, since a slip that tears
  // out another morning of its day doesn't count, and a slip can't write over it.
  if book.entry(day) is some(saved) and that_day.all(it => it.leaf.entry != saved) { return saved }

  // Otherwise the saved book only tells which tab saved last, so the slips alone decide. Tearing a
  // morning out overrules the slip that wrote it, so any such slip that's left still holds. Every
  // tab has them in the same order, and keeps the first. With none left, the day is empty.
  that_day.first_where(it => not it.is_torn_out)?.leaf.entry
}
