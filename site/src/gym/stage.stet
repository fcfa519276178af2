import ../rules/course { Round }
import ./apparatus { Apparatus }
import ../rules/pair { Pupil }
import ./figure { Figure }
import ./pose
import ./picture
import ./scenery { Scenery }

pub view Stage() {
  <svg id="gym" viewBox="0 0 1400 {picture.height}" role="img" aria-label="The gym">
    <Scenery/>
    for i, piece in Round.borrowed.pieces() key i {
      <Apparatus piece={piece} has_star={piece.kind == :hoop}/>
    }
    for i, pupil in Pupil.all key i {
      ground = picture.Point { x: 130.0 + 140.0 * F64(i), y: 460.0 }
      <Figure
        body={pupil.own_body}
        pupil={pupil}
        stance={pose.Stance { ground, pose: pose.ready(pupil) }}
      />
    }
  </svg>
}
