// The picture of the site. It's in two layers, so the crew can move without repainting the rest.
import ./artwork { Area, Fills, InkLine }
import ./chain
import ./markers { Dust, Overhang, RedMark }
import ./parts { Pieces, before_ink, behind_ink }
import ./piece { Piece }
import ./scaffold { Scaffold }
import ./scenery { Scenery }
import ./silhouette { Fill }
import ./tally { Part }
import ./workers { Figure, GangAtWork, Van }
import ./works

// The drawing and the pieces come from one Scaffold, so its rules hold of the picture.
pub view Still(scaffold: Scaffold, fills: [Fill], picked_out: Part? = none) {
  live drawing = scaffold.drawing

  <g transform="scale(1 -1)">
    <Scenery/>
    <Fills fills={fills}/>
    for i, box in @drawing.areas key i { <Area class="clearing" box={box}/> }
    <Pieces pieces={scaffold.pieces} layers={behind_ink} picked_out={picked_out}/>
    for i, stroke in @drawing.strokes key i { <InkLine class="ink" stroke={stroke}/> }
    <Pieces pieces={scaffold.pieces} layers={before_ink} picked_out={picked_out}/>
  </g>
}

pub view Moving() {
  live props_to_come = works.plan.scaffold.pieces.filter(
    piece => piece.kind == :prop and not works.standing.pieces.has(piece)
  )

  <g transform="scale(1 -1)">
    for spot in works.dust key spot { <Dust at={spot}/> }
    for prop in @props_to_come key prop { <Overhang at={prop.to}/> }
    for spot in works.plan.red_marks key spot { <RedMark at={spot}/> }
    for gang in works.crew.gangs { <GangAtWork gang={gang}/> }
    for lane in 0..2 {
      for gang in works.crew.gangs if gang.column % 2 == lane { <Van gang={gang}/> }
    }
    if works.crew.gangs.is_empty() { <Lookouts pieces={works.standing.pieces}/> }
  </g>
}

pub view Lookouts(pieces: [Piece]) {
  <g class="lookouts">
    for worker in chain.lookouts(pieces) {
      <Figure worker={worker} looks={worker.number}/>
    }
  </g>
}
