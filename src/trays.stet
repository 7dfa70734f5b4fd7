// The trays that haven't left yet, and what's known of each position in them.
import server/store
import ./codes { Name, Piece, Read }
import ./judge { Fault }
import ./refusal { Refusal }
import ./reports { Place, Position }

pub type Slot =
  | cleared(Piece)
  | suspect(Fault, address: Read)
  | unreported  // The stacker counted an envelope here, but the exit's report was lost.
  | pulled

pub data Tray {
  size: Position,       // the last position that the stacker has filled
  is_miscounted: Bool,  // The stacker's count went back, so no position can be trusted.
}

// A tray, and a position in it.
pub type SlotKey = (Name, Int)

pub type Trays {
  pub readonly trays: store.Table<Name, Tray> = store.Table(),
  pub readonly slots: store.Table<SlotKey, Slot> = store.Table(),
}

pub Trays is store.Tables

pub fn Trays.new() -> Trays { Trays {} }

// Returns false if the tray is miscounted, and then records nothing about the envelope.
pub fn Trays.stack(edit self, place: Place, take slot: Slot) -> Bool {
  if @trays.get(place.tray) is some(tray) and (tray.is_miscounted or place.position <= tray.size) {
    @trays.put(place.tray, Tray { ..tray, is_miscounted: true })
    return false
  }

  @trays.put(place.tray, Tray { size: place.position, is_miscounted: false })
  @slots.put((place.tray, place.position), slot)
  true
}

pub fn Trays.slot(self, tray: Name, position: Int) -> Slot {
  @slots.get((tray, position)) else :unreported
}

// Fails unless the tray's positions can be trusted.
fn Trays.size_of(self, name: Name) -> Position {
  tray = @trays.get(name) else fail Refusal.missing
  if tray.is_miscounted { fail Refusal.miscounted }
  tray.size
}

// An envelope that has to come out. `from_front` is its place among those that are still there.
pub data Pull { position: Int, from_front: Int, reason: Text, address: Read }

// Lists them from the back, so that pulling one doesn't move the next.
pub fn Trays.pulls(self, name: Name) -> List<Pull> {
  // It lists just the positions that hold an envelope that hasn't been cleared.
  claim succeeds == (@trays.row(name) is some(tray) and not tray.is_miscounted)
  claim if succeeds and @trays.row(name) is some(tray) {
    every position in 1..tray.size + 1 {
      if @is_in_doubt(name, position) { result.any(pull => pull.position == position) }
    }
  }

  claim if succeeds {
    every pull in result { @is_in_doubt(name, pull.position) }
  }

  var pulls = List<Pull>(), from_front = 0
  for position in 1..@size_of(name) + 1 {
    slot = @slot(name, position)
    if slot is not :pulled { from_front += 1 }
    match slot {
      :cleared(_) | :pulled => {}
      :suspect(fault, address) =>
        pulls.push(Pull { position, from_front, reason: fault.name, address })
      :unreported =>
        pulls.push(Pull { position, from_front, reason: "unreported", address: :unreadable })
    }
  }

  pulls.reversed()
}

// Records that an envelope is out of its tray. If it had been cleared, this returns its piece.
pub fn Trays.pull(edit self, place: Place) -> Piece? {
  if place.position > @size_of(place.tray) { fail Refusal.missing }
  slot = @slot(place.tray, place.position)
  @slots.put((place.tray, place.position), :pulled)
  if slot is :cleared(piece) { piece } else { none }
}

// Lets a tray go to the mail, and returns the pieces in it. `count` is the operator's count of its
// envelopes, which catches one that no camera reported. If this fails, discard its edits.
pub fn Trays.release(edit self, name: Name, count: Int) -> List<Piece> {
  // No envelope that's in doubt is mailed.
  claim if succeeds {
    (old self).trays.row(name) is some(tray)
      and not tray.is_miscounted
      and every position in 1..tray.size + 1 { not (old self).is_in_doubt(name, position) }
  }

  claim if succeeds { result.size == count }

  if not @pulls(name).is_empty() { fail Refusal.pulls }
  pieces = @remove(name)
  if pieces.size != count { fail Refusal.count }
  pieces
}

// Forgets a tray, so that its label can be used again. Returns the pieces that were cleared in it.
pub fn Trays.remove(edit self, name: Name) -> List<Piece> {
  if not @trays.has(name) { fail Refusal.missing }
  pieces = @cleared_in(name)
  for key in @slots.all().under(name).keys() { @slots.remove(key) }
  @trays.remove(name)
  pieces
}

fn Trays.cleared_in(self, name: Name) -> List<Piece> {
  @slots.all()
    .under(name)
    .values()
    .filter_map(slot => if slot is :cleared(piece) { piece } else { none })
}

// A position that has no row is in doubt too.
spec fn Trays.is_in_doubt(self, name: Name, position: Int) -> Bool {
  @slots.row((name, position)) is not some(:cleared(_) | :pulled)
}
