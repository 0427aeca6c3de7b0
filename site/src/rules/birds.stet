// The twelve regulars.
import ./seeds { Beak }

pub type Timidity = Int where 1 <= it <= 10

// The rows are in pecking order. An appetite is the energy that makes a breakfast on a mild day.
pub table Bird | label: Str | beak: Beak  | grams: u8 | appetite: u16 | timidity: Timidity {
  admiral      | "Admiral"  | :chisel     | 88        | 900           | 1
  spangle      | "Spangle"  | :probe      | 80        | 750           | 1
  rufus        | "Rufus"    | :chisel     | 72        | 700           | 3
  mabel        | "Mabel"    | :scoop      | 120       | 750           | 2
  bishop       | "Bishop"   | :nutcracker | 45        | 560           | 5
  hazel        | "Hazel"    | :nutcracker | 42        | 540           | 8
  domino       | "Domino"   | :chisel     | 27        | 460           | 5
  topsy        | "Topsy"    | :chisel     | 21        | 420           | 4
  quiff        | "Quiff"    | :pick       | 20        | 360           | 6
  soot         | "Soot"     | :tweezers   | 19        | 340           | 9
  penny        | "Penny"    | :tweezers   | 13        | 320           | 6
  pip          | "Pip"      | :pick       | 10        | 320           | 8
}

// The top bird's rank is 1.
pub fn Bird.rank(self) -> Int { Int(self) + 1 }

pub fn Bird.outranks(self, other: Bird) -> Bool { @rank() < other.rank() }

// A bully would sooner take a perch than find a free one, and frightens the birds below it.
pub fn Bird.is_bully(self) -> Bool { self is :admiral | :spangle }

// Of any two birds, just one gives way.
claim every a: Bird {
  every b: Bird { a == b or a.outranks(b) != b.outranks(a) }
}

// The page calls Pip the smallest regular, and the last in line.
claim every bird: Bird {
  bird == :pip or (bird.grams > Bird.pip.grams and bird.outranks(:pip))
}

expect Bird.all.size == 12
