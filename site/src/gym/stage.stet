import ../rules/course { Round }
import ./apparatus { Apparatus }
import ./picture
import ./scenery { Scenery }

pub view Stage() {
  <svg id="gym" viewBox="0 0 1400 {picture.height}" role="img" aria-label="The gym">
    <Scenery/>
    for i, piece in Round.borrowed.pieces() key i {
      <Apparatus piece={piece} has_star={piece.kind == :hoop}/>
    }
  </svg>
}
