// The trays that haven't left yet, and what's known of each position in them.
import server/store
import ./codes { Code, Name, Print, Read }
import ./judge { Fault }
import ./refusal { Refusal }
import ./reports { Place, Position }

pub type Slot =
  | cleared(Print)
  | suspect(Fault, address: Read)
  | unreported  // The stacker counted an envelope here, but the exit's report was lost.
  | pulled

pub data Tray {
  size: Position,         // the last position that's been filled
  is_miscounted: Bool,    // No position can be trusted, as when the stacker's count went back.
  is_hand: Bool = false,  // It was begun at the repair bench.
}

// A tray, and a position in it.
pub type SlotKey = (Name, Int)

pub type Trays {
  pub readonly trays: store.Table<Name, Tray> = store.Table(),
  pub readonly slots: store.Table<SlotKey, Slot> = store.Table(),
  // the labels under which a tray has been released or scrapped
  spent: store.Table<Name, ()> = store.Table(),
  // Only old data has these: labels whose trays were scrapped by a build that didn't spend them.
  scrapped: store.Table<Name, ()> = store.Table(),
}

pub Trays is store.Tables

pub fn Trays.new() -> Trays { Trays {} }

// Returns false if the tray is miscounted, and then records nothing about the envelope.
pub fn Trays.stack(edit self, place: Place, take slot: Slot) -> Bool {
  claim result == (old self).has_room_at(place)
  claim if result {
    @is_stacked_on(old self, place, old slot, is_hand: false)
  } else {
    @is_miscount_of(old self, place.tray)
  }

  if @trays.get(place.tray) is some(tray)
      and (tray.is_hand or tray.is_miscounted or place.position <= tray.size) {
    @trays.put(place.tray, Tray { ..tray, is_miscounted: true })
    return false
  }

  // A report can arrive after its tray has left. If that envelope were cleared, it could vouch for
  // whatever is at its position in another tray with this label.
  if not @trays.has(place.tray) and not @can_begin_at(place) {
    @trays.put(place.tray, Tray { size: place.position, is_miscounted: true })
    return false
  }

  @trays.put(place.tray, Tray { size: place.position, is_miscounted: false })
  @slots.put((place.tray, place.position), slot)
  true
}

// A label in `scrapped` may serve once more, but only a first position shows that its tray is new.
fn Trays.can_begin_at(self, place: Place) -> Bool {
  not @spent.has(place.tray) and (place.position == 1 or not @scrapped.has(place.tray))
}

// Fails unless this is the next position of a hand tray, or the first under an unused label.
pub fn Trays.check_hand_place(self, place: Place) {
  if @spent.has(place.tray) { fail Refusal.label }
  known = @trays.get(place.tray)

  // A hand tray is miscounted only if the exit has stacked an envelope in it.
  if known is some(tray) and (not tray.is_hand or tray.is_miscounted) { fail Refusal.label }
  if place.position != (known?.size else 0) + 1 { fail Refusal.position }
}

// The place has to have passed `check_hand_place`.
pub fn Trays.stack_by_hand(edit self, place: Place, print: Print) {
  @trays.put(place.tray, Tray { size: place.position, is_miscounted: false, is_hand: true })
  @slots.put((place.tray, place.position), :cleared(print))
}

pub fn Trays.slot(self, tray: Name, position: Int) -> Slot {
  @slots.get((tray, position)) else :unreported
}

// Fails unless the tray's positions can be trusted.
fn Trays.size_of(self, name: Name) -> Position {
  tray = @trays.get(name) else fail Refusal.missing
  if tray.is_miscounted { fail Refusal.miscounted }
  tray.size
}

// An envelope that has to come out. `from_front` is its place among those that are still there.
pub data Pull { position: Int, from_front: Int, reason: Text, address: Read }

// Lists them from the back, so that pulling one doesn't move the next.
pub fn Trays.pulls(self, name: Name) -> List<Pull> {
  // It lists just the positions that hold an envelope that hasn't been cleared.
  claim succeeds == (@trays.row(name) is some(tray) and not tray.is_miscounted)
  claim if succeeds and @trays.row(name) is some(tray) {
    every position in 1..tray.size + 1 {
      if @is_in_doubt(name, position) { result.any(pull => pull.position == position) }
    }
  }

  claim if succeeds {
    every pull in result { @is_in_doubt(name, pull.position) }
  }

  // They're listed from the back, and counting `from_front` envelopes leads to the one that's
  // meant.
  claim if succeeds {
    every i in 1..result.size { result[i].position < result[i - 1].position }
  }

  claim if succeeds and @trays.row(name) is some(tray) {
    every pull in result {
      @envelopes(name, tray.size).get(pull.from_front - 1) == pull.position
    }
  }

  // The harm: an operator who goes down the list by `from_front` alone takes out no good envelope,
  // and leaves no doubtful one.
  claim if succeeds and @trays.row(name) is some(tray) {
    after_pulling(@envelopes(name, tray.size), result) == @cleared_positions(name, tray.size)
  }

  var pulls = List<Pull>(), from_front = 0
  for position in 1..@size_of(name) + 1 {
    invariant from_front == @envelopes(name, position - 1).size
    invariant every pull in pulls {
      pull.position < position and 1 <= pull.from_front <= from_front
    }

    invariant every i in 1..pulls.size { pulls[i - 1].position < pulls[i].position }
    invariant every pull in pulls {
      @envelopes(name, position - 1).get(pull.from_front - 1) == pull.position
    }

    invariant fits(from_front, pulls.reversed())
    invariant after_pulling(@envelopes(name, position - 1), pulls.reversed())
      == @cleared_positions(name, position - 1)

    proof the_back_is_left_alone(@envelopes(name, position - 1), position, pulls.reversed())

    slot = @slot(name, position)
    if slot is not :pulled { from_front += 1 }
    match slot {
      :cleared(_) | :pulled => {}
      :suspect(fault, address) =>
        pulls.push(Pull { position, from_front, reason: fault.name, address })
      :unreported =>
        pulls.push(Pull { position, from_front, reason: "unreported", address: :unreadable })
    }
  }

  pulls.reversed()
}

// Records that an envelope is out of its tray. If it had been cleared, this returns its print.
pub fn Trays.pull(edit self, place: Place) -> Print? {
  if place.position > @size_of(place.tray) { fail Refusal.missing }
  slot = @slot(place.tray, place.position)
  @slots.put((place.tray, place.position), :pulled)
  if slot is :cleared(print) { print } else { none }
}

// Puts a cleared envelope on the pull list.
pub fn Trays.take_back(edit self, place: Place) {
  :cleared(print) =
    @slot(place.tray, place.position) else panic("a complete letter is in a cleared envelope")
  @slots.put((place.tray, place.position), :suspect(:seen_again, :code(Code { print, sheet: 1 })))
}

// Lets a tray go to the mail, and returns the prints in it. `count` is the operator's count of its
// envelopes, which catches one that no camera reported. If this fails, discard its edits.
pub fn Trays.release(edit self, name: Name, count: Int) -> List<Print> {
  // No envelope that's in doubt is mailed.
  claim if succeeds {
    (old self).trays.row(name) is some(tray)
      and not tray.is_miscounted
      and every position in 1..tray.size + 1 { not (old self).is_in_doubt(name, position) }
  }

  // It's released exactly when nothing is in doubt and the operator counted the cleared envelopes.
  claim succeeds == (old self).is_fit_to_mail(name, count)
  claim if succeeds {
    result.size == count and (old self).has_cleared(name, result)
  }

  claim if succeeds { @lacks_only(old self, name) }

  if not @pulls(name).is_empty() { fail Refusal.pulls }
  prints = @remove(name)
  if prints.size != count { fail Refusal.count }
  prints
}

// Gives up on a tray, and returns the prints that were cleared in it.
pub fn Trays.scrap(edit self, name: Name) -> List<Print> { @remove(name) }

// Forgets a tray, and spends its label. Returns the prints that were cleared in it.
fn Trays.remove(edit self, name: Name) -> List<Print> {
  claim succeeds == ((old self).trays.row(name) is not none)
  claim if succeeds {
    (old self).has_cleared(name, result) and @lacks_only(old self, name)
  }

  tray = @trays.get(name) else fail Refusal.missing
  prints = @cleared_in(name, tray.size)
  keys = @slots.keys_in(:under(name))
  for done, key in keys {
    invariant every other: SlotKey {
      @slots.row(other) == if keys[..done].has(other) { none } else { (old self).slots.row(other) }
    }

    @slots.remove(key)
  }

  @trays.remove(name)
  @spent.put(name, ())
  prints
}

fn Trays.cleared_in(self, name: Name, size: Position) -> List<Print> {
  claim @are_prints_at(name, @cleared_positions(name, size), result)

  var prints = List<Print>()
  for position in 1..size + 1 {
    if @slot(name, position) is :cleared(print) { prints.push(print) }
  }

  prints
}

// ## The terms of the claims

// A position that has no row is in doubt too.
spec fn Trays.is_in_doubt(self, name: Name, position: Int) -> Bool {
  @slots.row((name, position)) is not some(:cleared(_) | :pulled)
}

// The test is only there because a proof's numbers can be too large for a key.
spec fn Trays.slot_at(self, name: Name, position: Int) -> Slot? {
  if 1 <= position <= Int.max_value() { @slots.row((name, position)) } else { none }
}

// The positions up to `last` that still hold an envelope, from the front.
spec fn Trays.envelopes(self, name: Name, last: Int) -> [Int] {
  range_list(1, last + 1).filter(position => @slot_at(name, position) is not some(:pulled))
}

spec fn Trays.cleared_positions(self, name: Name, last: Int) -> [Int] {
  range_list(1, last + 1).filter(position => @slot_at(name, position) is some(:cleared(_)))
}

// These are the prints that were cleared in the tray, one for each envelope, from the front.
pub spec fn Trays.has_cleared(self, name: Name, prints: [Print]) -> Bool {
  @trays.row(name) is some(tray)
    and @are_prints_at(name, @cleared_positions(name, tray.size), prints)
}

spec fn Trays.are_prints_at(self, name: Name, positions: [Int], prints: [Print]) -> Bool {
  prints.size == positions.size
    and every i in 0..prints.size { @slot_at(name, positions[i]) == :cleared(prints[i]) }
}

// Nothing in the tray is in doubt, and it has this many cleared envelopes.
pub spec fn Trays.is_fit_to_mail(self, name: Name, count: Int) -> Bool {
  @trays.row(name) is some(tray)
    and not tray.is_miscounted
    and count == @cleared_positions(name, tray.size).size
    and every position in 1..tray.size + 1 { not @is_in_doubt(name, position) }
}

pub spec fn Trays.is_spent(self, name: Name) -> Bool { @spent.row(name) is not none }

spec fn Trays.has_same_labels(self, was: Trays) -> Bool {
  identical(@spent, was.spent) and identical(@scrapped, was.scrapped)
}

// The tray is new and its label can still serve, or it's the machine's, and its count can be
// trusted and hasn't reached this position.
pub spec fn Trays.has_room_at(self, place: Place) -> Bool {
  match @trays.row(place.tray) {
    some(tray) => not tray.is_hand and not tray.is_miscounted and tray.size < place.position
    none => not @is_spent(place.tray) and (place.position == 1 or @scrapped.row(place.tray) is none)
  }
}

// The tray now ends with this slot, and nothing else has changed.
pub spec fn Trays.is_stacked_on(self, was: Trays, place: Place, slot: Slot, is_hand: Bool) -> Bool {
  @trays.differs_only_at(was.trays, place.tray)
    and @trays.row(place.tray) == Tray { size: place.position, is_miscounted: false, is_hand }
    and @slots.differs_only_at(was.slots, (place.tray, place.position))
    and @slots.row((place.tray, place.position)) == slot
    and @has_same_labels(was)
}

// This one position is now marked as pulled, and nothing else has changed.
pub spec fn Trays.is_pulled_from(self, was: Trays, place: Place) -> Bool {
  identical(@trays, was.trays)
    and @has_same_labels(was)
    and @slots.differs_only_at(was.slots, (place.tray, place.position))
    and @slots.row((place.tray, place.position)) is some(:pulled)
}

// The tray is now miscounted, and nothing else has changed.
pub spec fn Trays.is_miscount_of(self, was: Trays, name: Name) -> Bool {
  identical(@slots, was.slots)
    and @trays.differs_only_at(was.trays, name)
    and @trays.row(name) is some(tray)
    and tray.is_miscounted
    and tray.size == (was.trays.row(name)?.size else tray.size)
    and tray.is_hand == (was.trays.row(name)?.is_hand else false)
    and @has_same_labels(was)
}

// This envelope was cleared, and now has to be pulled as `seen_again`, under its own address.
pub spec fn Trays.has_taken_back(self, was: Trays, key: SlotKey) -> Bool {
  was.slots.row(key) is some(:cleared(print))
    and @slots.row(key) is some(:suspect(:seen_again, :code(address)))
    and address.print == print
    and address.sheet == 1
}

pub spec fn Trays.has_only_taken_back(self, was: Trays) -> Bool {
  identical(@trays, was.trays) and @has_same_labels(was) and every key: SlotKey {
    @slots.row(key) == was.slots.row(key) or @has_taken_back(was, key)
  }
}

// Every position that was on record is as it was or has been taken back, a miscounted tray is still
// miscounted, no tray has changed its kind, nothing new is marked as pulled, and the same labels
// are spent.
pub spec fn Trays.has_only_grown_from(self, was: Trays) -> Bool {
  every name: Name {
    if was.trays.row(name) is some(earlier) {
      @trays.row(name) is some(later)
        and later.size >= earlier.size
        and later.is_hand == earlier.is_hand
        and (later.is_miscounted or not earlier.is_miscounted)
    }
  }
    and every key: SlotKey {
      @slots.row(key) == was.slots.row(key)
        or @has_taken_back(was, key)
        or (key.1 > (was.trays.row(key.0)?.size else 0) and @slots.row(key) is not some(:pulled))
    }
    and @has_same_labels(was)
}

// Nothing is left of this tray but its spent label, and every other is as it was.
pub spec fn Trays.lacks_only(self, was: Trays, name: Name) -> Bool {
  every tray: Name {
    @trays.row(tray) == if tray == name { none } else { was.trays.row(tray) }
  }
    and every key: SlotKey {
      @slots.row(key) == if key.0 == name { none } else { was.slots.row(key) }
    }
    and every label: Name { @is_spent(label) == (label == name or was.is_spent(label)) }
    and identical(@scrapped, was.scrapped)
}

// What's left once an operator has counted from the front for each pull in turn, and taken out the
// envelope there.
spec fn after_pulling(envelopes: [Int], pulls: [Pull]) -> [Int] {
  pull = pulls.first() else return envelopes
  if not (1 <= pull.from_front <= envelopes.size) { return envelopes }
  after_pulling(envelopes.without(pull.from_front - 1), pulls[1..])
}

// ## Lemmas

// No count runs past the back of a tray that begins with this many envelopes.
spec fn fits(size: Int, pulls: [Pull]) -> Bool {
  every i in 0..pulls.size { 1 <= pulls[i].from_front <= size - i }
}

proof fn the_back_is_left_alone(envelopes: [Int], back: Int, pulls: [Pull]) {
  require fits(envelopes.size, pulls)
  claim after_pulling(envelopes + [back], pulls) == after_pulling(envelopes, pulls) + [back]

  if pulls.first() is some(pull) {
    at = pull.from_front - 1
    the_back_is_left_alone(envelopes.without(at), back, pulls[1..])
  }
}

pub proof fn none_is_left_out(trays: Trays, name: Name, prints: [Print]) {
  require trays.has_cleared(name, prints)
  claim every position: Int {
    if trays.trays.row(name) is some(tray)
        and 1 <= position <= tray.size
        and trays.slots.row((name, position)) is some(:cleared(print)) {
      prints.has(print)
    }
  } by {
    if trays.trays.row(name) is some(tray)
        and 1 <= position <= tray.size
        and trays.slots.row((name, position)) is some(:cleared(_)) {
      prove range_list(1, tray.size + 1)[position - 1] == position
    }
  }
}
