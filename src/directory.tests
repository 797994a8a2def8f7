import ./floors { with_parents }

test "the tree shows every family, and where the visitor is" {
  expect all_families(with_parents([1, 4, 1, 3]), 5) == """
    1, Amber Gecko (sliding)
    |- 4, Russet Iguana
    |  `- 5, Ivory Agama  <- you are here
    `- 6, Saffron Monitor
    2, Jade Skink (half turns)
    3, Cobalt Anole (quarter turns)
    `- 7, Indigo Basilisk
    """
}

test "a room's own tree starts with its nearest ancestors" {
  chain = with_parents(List.filled_by(9, index => index + 3))
  expect family(chain, 5, 1, 1).starts_with("Ancestors: 3 > 4\n5, Ivory Agama")
  expect family(chain, 12, 1, 1)
    .starts_with("Ancestors: (more: tree 6) > 6 > 7 > 8 > 9 > 10 > 11\n")
}

test "rooms are listed twenty at a time" {
  rooms = with_parents(List.filled_by(18, _ => 2))
  expect list_rooms(rooms, 1).lines().size == 21
  expect list_rooms(rooms, 1).ends_with("\n21 rooms are paved. For more: rooms 21")
  expect list_rooms(rooms, 21)
    == "Room 21, Copper Whiptail: child of room 2, repeated by half turns.\n21 rooms are paved."
  expect list_rooms(rooms, 22) == "21 rooms are paved."
}

// The rooms that a visitor sees by following every "more" in the tree.
fn browse(rooms: State) -> List<Int> {
  var seen: List<Int> = [1, 2, 3], pages: List<Text> = [all_families(rooms, 1)]
  while pages.pop() is some(page) {
    for line in page.lines() {
      (_, entry) = line.replace("<- ", "").cut_text("- ")
      match (entry else continue).split_in(ascii_set(" ,)")).filter_map(word => word.to_int()) {
        [parent, from] => pages.push(family(rooms, parent, from, 1))
        [number] => seen.push(number)
        else => panic("a branch has a room or a command")
      }
    }
  }

  seen.sorted()
}

test "however deep or wide a family is, browsing reaches each room once" {
  children_each = each(1, 2, 3, 19, 20, 21, 300)
  rooms = with_parents(List.filled_by(300, index => 3 + index / children_each))
  expect browse(rooms) == List.filled_by(303, index => index + 1)
}

test "browsing reaches each room of any family once" (choices: List<u8>) {
  rooms = with_parents(List.filled_by(choices.size, index => 1 + choices[index] % (index + 3)))
  expect browse(rooms) == List.filled_by(choices.size + 3, index => index + 1)
}

test "listings stay short when every room is paved" {
  set_time_limit(120s)
  children_each = each(1, 100_000)
  rooms = with_parents(List.filled_by(100_000 - 3, index => 3 + index / children_each))
  expect all_families(rooms, 1).lines().size == if children_each == 1 { 10 } else { 23 }
  expect family(rooms, 100_000, 1, 1).lines().size == 2
  expect list_rooms(rooms, 99_981).ends_with("\n100000 rooms are paved.")
}
