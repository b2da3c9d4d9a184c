import test_tabs { css, wait }
import ./test_helpers/page { count_of, draw, mark_area, open_empty }

with test_tabs

test "the poster shows the finished work and its tally, even while the crew is busy" {
  tab = open_empty()
  expect tab.is_disabled("Finished picture")
  draw(tab, [(336, 150)])
  tab.click("Finished picture")
  expect count_of(tab, ".stage .piece") == 0 and count_of(tab, ".poster .piece") == 19
  expect tab.texts(css(".poster .total")) == ["19 pieces, with 24 m of pole"]
  expect tab.texts(css(".poster .line text")) == [
    "1", "6 m pole", "2", "4 m pole", "5", "2 m pole", "4", "Brace", "3", "Deck", "3", "Ladder",
    "1", "Screw prop", "0", "Base jack", "0", "Rope ladder",
  ]
  tab.click("Close")
  expect count_of(tab, ".poster") == 0
}

test "the download is an SVG file with every piece and the tally" {
  tab = open_empty()
  draw(tab, [(336, 150)])
  tab.click("Finished picture")
  tab.click("Download SVG")
  wait(1s)
  [file] = tab.downloads() else panic("there should be one download")
  text = file.text()
  expect file.name == "scaffolding.svg" and text.contains(`xmlns="http://www.w3.org/2000/svg"`)
  expect text.split_text("pathLength").list().size - 1 == 19
  expect text.contains("19 pieces, with 24 m of pole")
}

test "the poster and its download both show a red mark" {
  tab = open_empty()
  mark_area(tab, (200, 200), (400, 400))
  draw(tab, [(300, 300)])
  draw(tab, [(656, 150)])
  tab.click("Finish now")
  tab.click("Finished picture")
  expect count_of(tab, ".poster .weak-spot") == 1
  expect tab.texts(css(".poster .total")) == ["19 pieces, with 24 m of pole"]
  tab.click("Download SVG")
  wait(1s)
  expect tab.downloads()[0].text().split_text(`class="weak-spot`).list().size - 1 == 1
}
