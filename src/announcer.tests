// How many milliseconds a step takes to arrive, then to be saved, and then to resume.
type Timing { arrives: u8, is_saved: u8, resumes: u8, is_refused: Bool }

with Announcer = Line(), crowd.Present = crowd.new()

fn enter(name: Str) -> crowd.Badge { crowd.join(name, 1) else panic("the name is free") }

fn pause(ms: u8) { _ = tasks.sleep(Duration.from_ms(1 + Int(ms))) }

// The step's id is the time of its save, and that's all that is said of it.
fn play(name: Str, timing: Timing) -> Text? {
  badge = enter(name)
  pause(timing.arrives)
  place = Announcer.join()
  pause(timing.is_saved)
  id = Clock.now().ms().zero_pad(20)
  pause(timing.resumes)
  if timing.is_refused { return none }
  place.announce(id, Announcement { maker: name, to_maker: "You did it", to_room: id })
  expect badge.take_news().text.count("You did it") == 1
  id
}

test "each saved step is announced once, in the order of the saves" (timings: [Timing; 12]) {
  watcher = enter("watcher")
  ids = tasks.map_index(timings.size, i => play("player{i}", timings[i])).filter_map(id => id)
  heard = watcher.take_news().text
  expect heard.lines().filter(line => not line.starts_with("*")).join(" ") == ids.sorted().join(" ")
}

test "a player who has fallen behind is still told that their own step worked" {
  (ann, bob) = (enter("ann"), enter("bob"))
  for _ in 0..20 { bob.tell_room("s".repeat(1_000)) }
  Announcer.join().announce("1", Announcement { maker: "ann", to_maker: "You did it", to_room: "" })
  news = ann.take_news()
  expect news.is_incomplete and news.text.ends_with("\nYou did it\n")
}
