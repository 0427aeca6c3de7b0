// A browser has no lock on its storage, so two tabs that save the book at once each leave out the
// other's change. So a change is first saved on a slip, under a key that no other save can replace.
import json
import page
import ../rules/slip { Slip }

const key_prefix = "journal.slip."

// These are in the order that the changes were made.
fn keys() -> List<Text> {
  Storage.keys(:local).filter(key => key.starts_with(key_prefix))
}

fn slip_at(key: Str) -> Slip? { json.try_decode<Slip>(try Storage.get(:local, key)) }

pub fn read() -> List<Slip> { keys().filter_map(key => slip_at(key)) }

// Whatever this tab has seen that says otherwise goes. So slips only disagree if neither tab had
// heard of the other's.
pub fn add(slip: Slip) {
  for key in keys() {
    if slip_at(key) is some(earlier) and slip.overrules(earlier) {
      _ = Storage.set(:local, key, none)
    }
  }

  // If there's no room for a slip, there may still be room for the book, whose slot says if not.
  _ = Storage.set(:local, "{key_prefix}{Clock.now().ms()}.{page.uuid()}", json.encode(slip))
}

pub fn discard_all() {
  for key in keys() { _ = Storage.set(:local, key, none) }
}
