// Whether the comparison is open, and what it finds. None of it is worked out while it's closed.
import ../arrange/plan
import ../book/saving
import ../rules/what_if
import ../watch/viewing

var is_open = false

pub live can_open = not saving.book.entries.is_empty()
pub live is_shown = @is_open and @can_open and not viewing.is_watching

live week = what_if.past_week(saving.book)
pub live trials = what_if.compare(@week, plan.settled)
pub live summary = what_if.summarize(@trials)

pub fn toggle() { @is_open = not @is_open }
