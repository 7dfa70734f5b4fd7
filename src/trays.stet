// The trays that haven't left yet, and what's known of each position in them.
import server/store
import ./codes { Name, Piece, Read }
import ./judge { Fault }
import ./reports { Place, Position }

pub type Slot =
  | cleared(Piece)
  | suspect(Fault, address: Read)
  | unreported  // The stacker counted an envelope here, but the exit's report was lost.

pub data Tray {
  size: Position,       // the last position that the stacker has filled
  is_miscounted: Bool,  // The stacker's count went back, so no position can be trusted.
}

pub type Trays {
  pub readonly trays: store.Table<Name, Tray> = store.Table(),
  pub readonly slots: store.Table<(Name, Int), Slot> = store.Table(),
}

pub Trays is store.Tables

pub fn Trays.new() -> Trays { Trays {} }

// Returns false if the tray is miscounted, and then records nothing about the envelope.
pub fn Trays.stack(edit self, place: Place, take slot: Slot) -> Bool {
  if @trays.get(place.tray) is some(tray) and (tray.is_miscounted or place.position <= tray.size) {
    @trays.put(place.tray, Tray { ..tray, is_miscounted: true })
    return false
  }

  @trays.put(place.tray, Tray { size: place.position, is_miscounted: false })
  @slots.put((place.tray, place.position), slot)
  true
}

pub fn Trays.slot(self, tray: Name, position: Int) -> Slot {
  @slots.get((tray, position)) else :unreported
}
