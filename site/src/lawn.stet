// Everything that stands on the lawn, drawn from the back to the front.
import ./art/furniture { BrushPile, FeederOnPole, FeederTag }
import ./art/scenery { Spruce }
import ./art/stage
import ./rules/feeders
import ./rules/garden { Garden, Piece }
import ./rules/spot { Spot, spruce }

// All that's drawn of a piece has this as its `data-piece`, so that a press can be traced to it.
pub fn mark(piece: Piece) -> HtmlName {
  match piece {
    :feeder(index) => "feeder-{index}"
    :brush_pile(index) => "brush-pile-{index}"
  }
}

pub view Lawn(garden: Garden, stock: [Int]) {
  <Standing at={spruce}><Spruce/></Standing>
  for i, piece in garden.pieces().sorted_by(piece => garden.spot_of(piece)?.y else 0) key i {
    at = garden.spot_of(piece) else continue
    match piece {
      :feeder(index) => <Standing at={at} class="feeder" data-piece={mark(piece)}>
        <FeederOnPole feeder={garden.feeders[index]} seeds_left={stock[index]}/>
      </Standing>
      :brush_pile(_) => <Standing at={at} class="brush-pile" data-piece={mark(piece)}>
        <BrushPile/>
      </Standing>
    }
  }
}

// These are drawn after the lawn, so that nothing on it hides one.
pub view Letters(garden: Garden) {
  for index, feeder in garden.feeders key index {
    <Standing at={feeder.spot} class="letter" data-piece={mark(:feeder(index))}>
      <FeederTag style={feeder.style} letter={feeders.letter(index)}/>
    </Standing>
  }
}

pub view Standing(at: Spot, children: view(), ...g) {
  point = stage.point_of(at)

  <g transform="translate({point.x} {point.y})" ...>children()</g>
}
