import ./sketch { marked }

test "the squares marked ! are cut off, and those marked o are enclosed" {
  drawn = each(
    "#",
    "###/#.#/#.#",
    "!.##",
    "##./..!",
    "##.!!",
    "!.##.!",
    "!!.###.!!",
    "##.!!.!!",
    "###/#o#/###",
    "##./#o#/###",
    "#####/#o#o#/#####",
    "#####/#ooo#/#o!o#/#ooo#/#####",
  )
  expect cut_off(marked(drawn, "#!")) == marked(drawn, "!")
  expect enclosed(marked(drawn, "#!")) == marked(drawn, "o")
}
