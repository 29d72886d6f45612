// The plot that the player is considering, and what would come of building there.
import ./rules/game { Game }
import ./rules/island { Plot }
import ./rules/town { Town }
import ./session

pub var target: Plot? = none

// It's none unless the tile in hand can go on the target.
pub live preview: Town? = if session.can_build {
  town_after(session.current, @target)
} else {
  none
}

pub live shown_town: Town = @preview else session.current.town

fn town_after(played: Game, plot: Plot?) -> Town? {
  chosen = try plot
  var trial = copy played
  trial.play(chosen) catch _ { return none }
  trial.town
}

pub fn point_at(plot: Plot) {
  if session.can_build { @target = plot }
}

pub fn leave(plot: Plot) {
  if @target == plot { @target = none }
}

// A finger can't hover, so its first tap shows the preview and its second builds.
pub fn choose(plot: Plot, is_touch: Bool) {
  if is_touch and @target != plot and session.current.objection_to(plot) is none {
    point_at(plot)
  } else {
    @target = none
    session.place(plot)
  }
}
