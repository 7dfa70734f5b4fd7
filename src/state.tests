// These tests break each rule in `State.rules` on purpose, which the commands never do.
import ./helpers { Server }
import ./letters { PlaceInRun, Stacking }
import ./reports { Place }

const first = Print { job: "a", run: 1, letter: 1 }
const second = Print { job: "a", run: 1, letter: 2 }

fn at(position: reports.Position) -> Place { Place { tray: "t", position } }

// Returns whether the rules allow this edit, when letter 1 is complete at the front of tray t, and
// letter 2 is outstanding.
fn is_allowed(make_edit: fn(edit State) fails Refusal) -> Bool {
  var before = Server.stopped("1 1").state
  complete(edit before, first, at(1))

  var after = copy before, tx = saved_state.fake_tx("", Moment.epoch())
  make_edit(edit after)
  saved_state.run_rules(before, after, edit tx)
  tx.broken_rule is none
}

fn complete(edit state: State, print: Print, place: Place) {
  _ = state.trays.stack(place, :cleared(print))
  state.jobs.complete(print, Stacking { place, maker: :machine(0) })
}

test "a letter is complete only along with an envelope that was cleared for it" {
  expect is_allowed(state => complete(edit state, second, at(2)))
  expect not is_allowed(state => complete(edit state, second, at(1)))
  expect not is_allowed(state => complete(edit state, Print { ..second, run: 2 }, at(2)))
  expect not is_allowed(state => { _ = state.trays.stack(at(2), :cleared(second)) })
  expect not is_allowed(state => { _ = state.trays.stack(at(2), :cleared(first)) })
}

test "a letter and its envelope leave the tray together" {
  expect not is_allowed(state => { _ = state.trays.pull(at(1)) })
  expect not is_allowed(state => state.jobs.withdraw(first))
  expect not is_allowed(state => state.jobs.mail(first))
}

test "a letter isn't printed again while a print is outstanding" {
  expect not is_allowed(state => {
    state.jobs.spoil(second)
    _ = state.jobs.reprint("a")
  })
}

test "a letter that's been mailed takes no other step, and a reprint can't be dropped" {
  outstanding = Letter(1, PlaceInRun { run: 2, before: none, after: none })
  var complete = copy outstanding, listed = copy outstanding
  complete.complete(Stacking { place: at(1), maker: :machine(0) })
  listed.spoil(2)
  var mailed = copy complete
  mailed.mail()

  for other in [outstanding, complete, listed] {
    expect not is_allowed_step(mailed, other)
    expect not is_allowed_step(other, none)
  }

  expect not is_allowed_step(listed, complete) and not is_allowed_step(outstanding, mailed)
}
