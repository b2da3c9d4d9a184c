// A drawing as it's saved, and the shelf of earlier ones that can be brought back.
import json { Json }
import ./drawing { Drawing }
import ./examples { Example }
import ./piece { Piece }
import ./plan { Plan }

const shelf_size = 5

// The pieces are saved too, since a plan depends on the order that things were drawn in.
pub data Sheet is Json { drawing: Drawing = Drawing {}, pieces: List<Piece> = [] }

pub fn Sheet.of(plan: Plan) -> Sheet {
  Sheet { drawing: plan.scaffold.drawing, pieces: plan.scaffold.pieces }
}

// Saved pieces go through the same rules as new ones.
pub fn Sheet.plan(self) -> Plan {
  claim result.scaffold.drawing == @drawing

  Plan(@drawing, earlier: @pieces)
}

// An empty sheet or an unchanged example can be had again at any time.
pub fn is_worth_keeping(drawing: Drawing) -> Bool {
  not drawing.is_empty() and Example.all.all(example => example.drawing() != drawing)
}

// The newest sheet is first.
pub type Shelf { pub readonly sheets: List<Sheet> = [] }
  claim @sheets.size <= 5
  // allow(slow-guard): There are only five to compare.
  claim every i, sheet in @sheets { @sheets[..i].all(newer => newer.drawing != sheet.drawing) }

pub Shelf is Json

pub fn Shelf.new() -> Shelf { Shelf {} }

// Puts a sheet on top, and moves it there if its drawing is on the shelf already.
pub fn Shelf.put_on_top(edit self, sheet: Sheet) {
  spec others = (old @sheets).filter(other => other.drawing != sheet.drawing)
  claim @sheets == [sheet] + others[..min(others.size, 4)]

  // No drawing is lost but the oldest of five, and only to one that wasn't there.
  claim every i, earlier in old @sheets {
    @sheets.any(it => it.drawing == earlier.drawing)
      or (i == 4 and (old @sheets).all(it => it.drawing != sheet.drawing))
  }

  @sheets.retain(other => other.drawing != sheet.drawing)
  @sheets.truncate(shelf_size - 1)
  @sheets.insert(0, sheet)
}

// Puts a sheet on top only if its drawing isn't on the shelf. If that needs room, the drawing
// that's open gives up its place, since it's saved anyway.
pub fn Shelf.put_if_missing(edit self, sheet: Sheet, open: Drawing) {
  spec was_there = (old @sheets).any(it => it.drawing == sheet.drawing)
  claim if was_there { @sheets == old @sheets } else { @sheets.first() == sheet }

  // Only a full shelf loses a drawing. That's the open one if it's there, and else the oldest.
  spec has_open = (old @sheets).any(it => it.drawing == open)
  claim every i, earlier in old @sheets {
    @sheets.has(earlier)
      or (old @sheets.size == 5 and if has_open { earlier.drawing == open } else { i == 4 })
  }

  if @sheets.any(it => it.drawing == sheet.drawing) { return }
  if @sheets.size == shelf_size { @sheets.retain(other => other.drawing != open) }
  @put_on_top(sheet)
}

// Each sheet has a line to itself, so one that can't be read doesn't take the others with it.
pub fn Shelf.to_lines(self) -> Text { @sheets.map(sheet => json.encode(sheet)).join("\n") }

pub fn Shelf.from_lines(text: Str) -> Shelf? {
  var shelf = Shelf()
  for line in reverse text.lines() {
    if json.try_decode<Sheet>(line) is some(sheet) { shelf.put_on_top(sheet) }
  }

  shelf
}
