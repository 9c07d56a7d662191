// Who holds what. The kernel doesn't say whose a lock is, so each session takes a numbered seat and
// keeps a card there. Cards are only for display, and never decide who may edit.
import file_details
import io
import json { Json }
import system { Disk }
import unix { Process }
import ./depths { Stretch, deepest }
import ./holes { Hole }
import ./logs { Printable }

// A geologist's name, as others see it. It keeps its spacing.
pub type PersonName = Printable

pub data Card { name: PersonName, pid: Int, held: Stretch }

pub Card is Json { is_saved = true }

pub Card is Shown {
  fn text(self) -> Text { "{@name} holds {@held}" }
}

// A seat is two bytes of the lock file, far beyond any depth. The first is locked to take the seat,
// and the second once the card is written. So a card that a dead session left is never believed.
fn taken_byte(seat: u16) -> Int { (1 << 61) + 2 * Int(seat) }

fn ready_byte(seat: u16) -> Int { taken_byte(seat) + 1 }

// No session locks the byte before the seats. So a lock on it is another program's, which has run
// on from the depths, and may make any seat look occupied.
fn is_overrun(locks: io.File) -> Bool { is_locked(locks, taken_byte(0) - 1) }

pub data NoSeat {}

pub NoSeat is Shown {
  fn text(self) -> Text { "another program has locked the end of the lock file" }
}

// A session needs a seat where others can see it.
pub fn require_seats(hole: Hole) {
  if is_overrun(io.open(hole.lock_file())) { fail NoSeat {} }
}

fn card_file(hole: Hole, seat: u16) -> Path { "{hole.cards_folder()}/{seat}" }

// `locks` is only kept to hold the seat.
pub type Seat { locks: io.File, card_file: Path, pub readonly card: Card }

pub fn Seat.occupy(hole: Hole, name: PersonName, held: Stretch) -> Seat {
  claim never uses files except [io.open_to_write, try_lock, io.remove, Seat.post]
  claim before io.remove(path, _) {
    any seat: u16 { path == card_file(hole, seat) }
  }

  claim before Seat.post(posting, _) {
    any seat: u16 { posting.card_file == card_file(hole, seat) }
  }

  // Whatever is locked, the search for a seat is over in a moment.
  claim Disk.lock.calls.size <= 100_000

  locks = io.open_to_write(hole.lock_file(), create: false)
  var number: u16 = 0
  while not try_lock(locks, taken_byte(number)) {
    invariant Disk.lock.calls.size <= Int(number) + 1

    number = number.checked_add(1) else fail NoSeat {}
  }

  // The old card may be another user's, which can be removed but not saved over.
  io.remove(card_file(hole, number), durable: false)
  card = Card { name, pid: Process.pid(), held }
  var seat = Seat { locks, card_file: card_file(hole, number), card }
  seat.post(held)
  if not try_lock(seat.locks, ready_byte(number)) { fail seat.locks.error(:busy) }
  seat
}

pub fn Seat.post(edit self, held: Stretch) {
  claim never uses files except [io.save]
  claim before io.save(path, _, _) { path == old @card_file }

  card = Card { ..@card, held }

  // No session outlives a power cut, so neither need its card.
  io.save(@card_file, json.encode(card), durable: false)
  @card = card
}

fn try_lock(locks: io.File, byte: Int) -> Bool {
  // A seat is never in the way of a depth.
  proved require byte >= deepest.units

  match Disk.lock(locks.handle, byte, 1, :exclusive) {
    :done => true
    :failed(:busy) => false
    :failed(reason) => fail locks.error(reason)
  }
}

fn is_locked(locks: io.File, byte: Int) -> Bool {
  match Disk.is_locked(locks.handle, byte, 1) {
    :locked => true
    :unlocked => false
    :failed(reason) => fail locks.error(reason)
  }
}

// The cards of the sessions that are running, from the top down. It locks nothing.
pub fn active(hole: Hole) -> List<Card> {
  locks = io.open(hole.lock_file())
  var cards = List<Card>()
  for name in io.list_names(hole.cards_folder()) {
    // Any other name is a card that's still being written.
    seat = seat_named(name) else continue
    if not is_locked(locks, ready_byte(seat)) or is_overrun(locks) { continue }
    if read_card(card_file(hole, seat)) is some(card) { cards.push(card) }
  }

  cards.sorted_by(card => card.held.top)
}

fn seat_named(name: Str) -> u16? { u16.of(try name.parse_digits(10)) }

// Returns none if the session has just ended, and the next one is taking its seat.
fn read_card(path: Path) -> Card? {
  bytes = read_file(path) catch io.Error { reason: :missing, .. } { return none }
  text = bytes.utf8() else fail io.error(path, :not_utf8)
  json.decode<Card>(text) catch _ { fail io.error(path, :invalid) }
}

// This refuses a named pipe, where `io.read` would wait for a writer.
fn read_file(path: Path) -> List<u8> {
  claim before file_details.open_regular_file(opened) { opened == path }
  claim if succeeds { last io.File.read_all returned bytes and result == bytes }

  file_details.open_regular_file(path).read_all()
}

// Other sessions hold some of `wanted`.
pub data Blocked { wanted: Stretch, holders: List<Card> }

pub Blocked is Shown {
  fn text(self) -> Text {
    if @holders.is_empty() {
      return "that needs {@wanted}, but somebody else holds some of it"
    }

    "that needs {@wanted}, but {@holders.map(card => "{card}").join(" and ")}"
  }
}

pub fn blocked(hole: Hole, wanted: Stretch, own_card: Card?) -> Blocked {
  // The refusal stands whether or not it can name anybody.
  cards = active(hole) catch _ { [] }
  Blocked { wanted, holders: cards.filter(card => card != own_card and card.held.overlaps(wanted)) }
}
