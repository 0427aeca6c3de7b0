// The question that's asked before a morning is torn out.
import widgets/dialog
import ../rules/journal { Leaf }
import ../watch/viewing

pub action ask(day: Size) {
  skip if running

  leaf = viewing.history.leaf(day) else return
  if await confirm(leaf) { viewing.tear_out(leaf) }
}

pub fn confirm(leaf: Leaf) -> Bool {
  await dialog.confirm(
    "Tear out morning {leaf.day}? This can't be undone.",
    accept: "Tear it out",
    decline: "Keep it",
    is_destructive: true,
  )
}
