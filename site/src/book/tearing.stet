// The question that's asked before a morning is torn out.
import widgets/dialog
import ../rules/journal { Leaf }
import ./saving

var asked: Leaf? = none

pub action ask(day: Size) {
  skip if running

  leaf = saving.book.leaf(day) else return
  @asked = leaf
  if await confirm(leaf) { saving.tear_out(leaf) }
}

// Another tab has got there first, and the question mustn't be taken for one about a new morning.
task withdraw {
  run while ask.running and @asked is some(leaf) and not saving.book.has(leaf)

  saving.say_gone(leaf)
  ask.stop()
}

pub fn confirm(leaf: Leaf) -> Bool {
  claim if succeeds and result { dialog.confirm returned true }

  await dialog.confirm(
    "Tear out morning {leaf.day}? This can't be undone.",
    accept: "Tear it out",
    decline: "Keep it",
    is_destructive: true,
  )
}
