// Which of the game's moves is showing. Nothing here changes the game.
import ./dialogs
import ./session

const time_per_move = 500ms

// It's none at the latest move, so that the page keeps up with the game.
var earlier: Int? = none

pub live latest = session.record.moves.size
pub live move = min(@earlier else @latest, @latest)
pub live is_looking_back = @move < @latest
pub live is_watching = run_forward.running

pub fn go_to(chosen: Int) {
  claim never uses Storage.set

  pause()
  show(chosen)
  dialogs.close()
}

pub fn back_to_today() { go_to(@latest) }

// Goes to the move that brought an election. They're counted from zero.
pub fn go_to_election(index: Int) {
  claim never uses Storage.set

  go_to(session.history.find_where(played => played.elections.size > index) else return)
}

pub fn watch() {
  claim never uses Storage.set

  go_to(if @is_looking_back { @move } else { 0 })
  run_forward()
}

pub fn pause() { run_forward.stop() }

action run_forward() {
  restart if running

  while @is_looking_back {
    await sleep(time_per_move)
    show(@move + 1)
  }
}

fn show(chosen: Int) {
  claim never uses Storage.set

  @earlier = if chosen < @latest { chosen } else { none }
}
