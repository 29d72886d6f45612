// The plot that the player is considering, and what would come of building there.
import ./rules/election
import ./rules/game { Game }
import ./rules/island { Plot }
import ./rules/town { Town }
import ./rules/wards { Ward }
import ./session

pub var target: Plot? = none

// It's none unless the tile in hand can go on the target.
pub live preview: Town? = if session.can_build {
  town_after(session.current, @target)
} else {
  none
}

pub live shown_town: Town = @preview else session.current.town

// How that town would vote. The map and the panel both show it.
pub live poll = election.hold(@shown_town)

fn town_after(played: Game, plot: Plot?) -> Town? {
  chosen = try plot
  var trial = copy played
  trial.play(chosen) catch _ { return none }
  trial.town
}

spec fn game_after(played: Game, plot: Plot) -> Game? {
  var built = played
  built.play(plot) catch _ { return none }
  built
}

// A tenth household has a preview, and a poll of it has the winners that the election then gives.
pub proof fn the_preview_calls_the_election(played: Game, plot: Plot) {
  require played.orders.is_empty() and played.turns_taken % 10 == 9
  claim if game_after(played, plot) is some(built) {
    town_after(played, plot) is some(previewed)
      and built.elections == played.elections + [election.hold(previewed)]
      and every ward: Ward {
        built.orders[Int(ward)].building == election.hold(previewed).winner(ward)
      }
  }
}

pub fn point_at(plot: Plot) {
  if session.can_build { @target = plot }
}

pub fn leave(plot: Plot) {
  if @target == plot { @target = none }
}

// A finger can't hover, so its first tap shows the preview and its second builds. So it is with any
// press while another plot's preview is showing.
pub fn choose(plot: Plot, is_touch: Bool) {
  must_try_first = is_touch or @preview is not none
  if must_try_first and @target != plot and session.current.objection_to(plot) is none {
    point_at(plot)
  } else {
    @target = none
    session.place(plot)
  }
}
