fn area_of(band: Band, left: u16, top: u16, right: u16, bottom: u16) -> Area {
  var area = Area.empty()
  area.include(band, Rect { left, top, right, bottom })
  area
}

test "an empty area has nothing to redraw" {
  area = Area.empty()
  expect area.is_empty() and area.rects() == [] and area.bounds() is none and not area.has(0, 0)
}

test "a box leaves out its right and bottom edges" {
  area = area_of(3, 1, 2, 4, 6)
  expect area.has(1, 2) and area.has(3, 5) and not area.is_empty()
  expect not (area.has(0, 2) or area.has(1, 1) or area.has(4, 5) or area.has(3, 6))
}

test "adding areas joins their boxes band by band" {
  var area = area_of(0, 0, 0, 2, 2)
  area.add(area_of(0, 1, 1, 3, 4))
  area.add(area_of(15, 50, 60, 51, 61))
  area.add(Area.empty())
  expect area.rects() == [
    Rect { left: 0, top: 0, right: 3, bottom: 4 },
    Rect { left: 50, top: 60, right: 51, bottom: 61 },
  ]

  expect area.bounds() == Rect { left: 0, top: 0, right: 51, bottom: 61 }
}

test "sixteen bars that cross are cut into pieces that have each pixel once" {
  var area = Area.empty()
  for bar in 0..8 {
    edge = u16(2 * bar + 1)
    area.include(2 * bar, Rect { left: 0, top: edge, right: 17, bottom: edge + 1 })
    area.include(2 * bar + 1, Rect { left: edge, top: 0, right: edge + 1, bottom: 17 })
  }

  pieces = pieces_of(area)
  for y in 0..17 {
    for x in 0..17 {
      expect pieces.count(piece => piece.has(x, y)) == max(x % 2, y % 2)
    }
  }
}
