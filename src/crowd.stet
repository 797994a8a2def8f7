// Who is in which room, and the news that each has yet to be sent. None of this is saved.
import shared_state { SharedState, Table, Tx, Visitor }
import tasks
import ./state { RoomNumber }

// A player who falls further behind than this misses news, so that nobody waits for them.
const max_news_size = 16 << 10
const news_added = tasks.Notify.new()

pub data News { text: Text = "", is_incomplete: Bool = false }

data Person { room: RoomNumber, news: News = News {}, has_floor_changed: Bool = false }

pub shared port Present = SharedState<Crowd>
pub type Crowd { people: Table<Text, Person> = Table() }

fn Crowd.visit_tables(edit self, edit visitor: Visitor) { @people.visit(edit visitor) }

pub fn new() -> SharedState<Crowd> { shared_state.new(Crowd {}, Crowd.visit_tables) }

fn Crowd.others_in(self, room: RoomNumber, name: Str) -> List<Text> {
  @people.keys_where((other, person) => person.room == room and other != name)
}

fn Crowd.tell(edit self, edit tx: Tx, names: [Text], line: Str, has_floor_changed: Bool = false) {
  for name in names {
    edit person = @people.at_to_edit(name)
    if has_floor_changed { person.has_floor_changed = true }
    edit news = person.news
    if news.text.size + line.size >= max_news_size { news.is_incomplete = true }
    if not news.is_incomplete { news.text.add("{line}\n") }
    tx.wake_all(news_added.derive_from_text(name))
  }
}

// A player's hold on a name. However their connection ends, this is dropped and frees the name.
pub unique type Badge { pub readonly name: Text } cleanup leave(name)

// Returns none if the name is in use.
pub fn join(name: Str, room: RoomNumber) -> Badge? {
  has_joined = shared_state.change(Present, (crowd, tx) => {
    if crowd.people.has(name) { return false }
    crowd.people.put(name, Person { room })
    crowd.tell(edit tx, crowd.others_in(room, name), "* {name} comes in.")
    true
  })

  if has_joined { Badge { name } } else { none }
}

fn leave(name: Str) {
  shared_state.change(Present, (crowd, tx) => {
    // A cleanup that was interrupted runs again.
    room = crowd.people.get(name)?.room else return
    crowd.people.remove(name)
    crowd.tell(edit tx, crowd.others_in(room, name), "* {name} leaves.")
  })
}

pub fn Badge.room(self) -> RoomNumber {
  shared_state.read(Present, crowd => crowd.people.at(@name).room)
}

pub fn Badge.walk_to(self, room: RoomNumber) {
  shared_state.change(Present, (crowd, tx) => {
    from = replace(edit crowd.people.at_to_edit(@name).room, room)
    if from == room { return }
    crowd.tell(edit tx, crowd.others_in(from, @name), "* {@name} walks to room {room}.")
    crowd.tell(edit tx, crowd.others_in(room, @name), "* {@name} comes in.")
  })
}

pub fn Badge.tell_room(self, line: Str) {
  room = @room()
  shared_state.change(Present, (crowd, tx) => {
    crowd.tell(edit tx, crowd.others_in(room, @name), line)
  })
}

// What's said of a step: to the player who made it, to the rest of their room, and to all others.
pub data Announcement { maker: Text, to_maker: Text, to_room: Text, to_everyone: Text? = none }

pub fn announce(announcement: Announcement) {
  Announcement { maker, to_maker, to_room, to_everyone } = announcement
  shared_state.change(Present, (crowd, tx) => {
    // This is a reply, so it's kept however far behind the maker is.
    crowd.people.at_to_edit(maker).news.text.add("{to_maker}\n")
    room = crowd.people.at(maker).room
    crowd.tell(edit tx, crowd.others_in(room, maker), to_room, has_floor_changed: true)
    if to_everyone is some(line) {
      crowd.tell(edit tx, crowd.people.keys_where((other, _) => other != maker), line)
    }
  })
}

// This is woken whenever `has_news` may have become true.
pub fn Badge.news_signal(self) -> tasks.Notify { news_added.derive_from_text(@name) }

pub fn Badge.has_news(self) -> Bool {
  shared_state.read(Present, crowd => crowd.people.at(@name).news != News {})
}

pub fn Badge.take_news(self) -> News {
  shared_state.change(
    Present,
    (crowd, _) => replace(edit crowd.people.at_to_edit(@name).news, News {}),
  )
}

// Whether somebody else has changed the floor since the last call.
pub fn Badge.take_floor_change(self) -> Bool {
  shared_state.change(
    Present,
    (crowd, _) => replace(edit crowd.people.at_to_edit(@name).has_floor_changed, false),
  )
}

// Everyone's room and name, in that order.
pub fn everyone() -> List<(RoomNumber, Text)> {
  shared_state
    .read(Present, crowd => crowd.people.keys().map(name => (crowd.people.at(name).room, name)))
    .sorted()
}
