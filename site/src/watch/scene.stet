// What the garden's window shows.
import ../rules/journal { Leaf }
import ../rules/morning { Morning }
import ../rules/what_if { WhatIf }

// A scene's leaf is the morning of the book that it shows, or that it's set against, so the scene
// ends if that's torn out. There's none if another tab's morning was kept instead.
pub type Scene =
  | arranging
  // The next morning, until it first reaches 8:00. No other scene is ever written in the book.
  | under_way(Morning)
  | finished(Morning, Leaf?)
  | what_if(WhatIf, Leaf?)

// The morning that's being watched, whether it's real or not.
pub fn Scene.morning(self) -> read Morning? {
  match self {
    :arranging => none
    :under_way(played) | :finished(played, _) => played
    :what_if(imagined, _) => imagined.played
  }
}

pub fn Scene.leaf(self) -> read Leaf? {
  match self {
    :arranging | :under_way(_) => none
    :finished(_, leaf) | :what_if(_, leaf) => leaf
  }
}

pub fn Scene.forget_leaf(edit self) {
  match edit self {
    :arranging | :under_way(_) => {}
    :finished(_, leaf) | :what_if(_, leaf) => leaf = none
  }
}
