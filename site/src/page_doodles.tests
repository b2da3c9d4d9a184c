// Doodles at random on the real page, and inspects what its SVG shows.
import random
import test_tabs { BrowserTab, css, wait }
import ./slow_checks/auditor { audit }
import ./slow_checks/engineer { inspect_standing }
import ./slow_checks/inspector { inspect_picture }
import ./test_helpers/doodler { any_sweep }
import ./test_helpers/page { Pictured, draw, open_empty, read_picture, says }

with test_tabs

// The picture has to keep the rules at any moment, and to stand once the foreman says so.
fn inspect_stage(tab: BrowserTab) -> Pictured {
  seen = read_picture(tab, ".stage")
  inspect_picture(seen.pieces, seen.drawing, seen.fills)
  if says(tab).contains("stands") {
    expect seen.marks == []
    inspect_standing(seen.pieces, seen.drawing, seen.fills, [])
  }

  seen
}

test "the picture keeps the rules through Undo, Redo and a reload, and matches the poster" {
  set_time_limit(120s)
  (seed, has_helium) = each((0, false), (1, false), (2, false), (3, false), (4, true), (5, true))
  var rng = random.new(seed)
  tab = open_empty()
  var seen = inspect_stage(tab)
  for _ in 0..6 {
    sweep = any_sweep(edit rng, seen.drawing)
    if has_helium and rng.chance(0.6) { tab.click("Helium") }
    tab.click(sweep.tool.label)
    draw(tab, sweep.path.map(point => (Int(point.x), Int(point.y))))
    wait(2s)
    before = copy seen.drawing
    seen = inspect_stage(tab)
    if sweep.tool == :pen {
      expect seen.drawing.strokes[..before.strokes.size] == before.strokes
      expect seen.drawing.strokes.last()?.is_helium == tab.is_checked("Helium")
    }

    if seen.drawing != before and rng.chance(0.5) {
      tab.click("Undo")
      expect inspect_stage(tab).drawing == before
      tab.click("Redo")
      expect inspect_stage(tab).drawing == seen.drawing
    }
  }

  tab.click("Finished picture")
  poster = read_picture(tab, ".poster")
  inspect_standing(poster.pieces, poster.drawing, poster.fills, poster.marks)
  audit(poster.pieces)
  poles = poster.pieces.filter(it => it.kind is :upright | :ledger)
  meters = poles.sum(it => (it.to.x - it.from.x).abs() + (it.to.y - it.from.y).abs()) / 16
  expect tab.texts(css(".poster .total"))
    == ["{poster.pieces.size.with_commas()} pieces, with {meters.with_commas()} m of pole"]

  // A reload shows the work finished.
  tab.reload()
  expect inspect_stage(tab) == poster
}
