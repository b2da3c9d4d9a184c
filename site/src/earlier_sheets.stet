// The menu of drawings that were replaced, each with a small picture.
import icons { Icon }
import widgets/menus
import ./artwork { Area, Fills, InkLine }
import ./drawing { Drawing }
import ./geometry { site_width }
import ./parts { shape }
import ./scenery { margin, picture_top, picture_width }
import ./sheets
import ./shelf { Sheet }
import ./silhouette { Silhouette }

pub view EarlierSheets() {
  <menus.Menu class="ghost" disabled={sheets.earlier.is_empty()}>
    view label() { <Icon name={icons.history}/>"Earlier sheets" }
    for i, sheet in sheets.earlier key i {
      <menus.MenuItem on.click={sheets.bring_back(sheet)}>
        <Thumbnail sheet={sheet}/>
        {contents(sheet.drawing)}
      </menus.MenuItem>
    }
  </menus.Menu>
}

fn contents(drawing: Drawing) -> Text {
  strokes = drawing.strokes.size.with_noun("stroke", "strokes")
  if drawing.areas.is_empty() { return strokes }
  "{strokes}, {drawing.areas.size.with_noun("area", "areas")}"
}

view Thumbnail(sheet: Sheet) {
  <svg
    class="thumbnail"
    viewBox="{-margin} {-picture_top} {picture_width} {picture_top}"
    aria-hidden="true"
  >
    <g transform="scale(1 -1)">
      <Fills fills={Silhouette(sheet.drawing.strokes).fills()}/>
      for i, box in sheet.drawing.areas key i { <Area class="clearing" box={box}/> }
      <path class="scaffolding" d={sheet.pieces.map(shape).join(" ")}/>
      for i, stroke in sheet.drawing.strokes key i { <InkLine class="ink" stroke={stroke}/> }
    </g>
  </svg>
}
