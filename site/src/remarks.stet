// What the clerk says about his work. He never mentions a wish, since he doesn't know of any.
import ./rules/balance { populations }
import ./rules/clerk { Amendment, Handover, Redrawing }
import ./rules/game { Game }
import ./rules/wards { Ward }
import ./words

const after_one = [
  "There. Much tidier.",
  "A small correction.",
  "That simply would not do.",
  "Hold still, please.",
  "I do wish you’d warn me.",
]

const after_several = [
  "Oh, now look what you’ve started.",
  "I shall need a sharper pencil.",
  "One thing leads to another.",
  "And I had only just blotted it.",
]

const after_none = [
  "It’s uneven, but I can find no way to help it.",
  "No amendments. I checked twice.",
  "I shall let that stand. For now.",
]

pub fn remark(played: Game) -> Text {
  if played.turns_taken == 0 {
    return "I count heads and keep the wards equal. What the heads want is no business of mine."
  }

  if played.amendments.any(amendment => amendment is :redrawing(_)) {
    return "That called for a clean sheet of paper."
  }

  if played.amendments.any(amendment => amendment is :handover(given) and given.land.size >= 5) {
    return "The shape is irrelevant. The sums are lovely."
  }

  if played.amendments.size > 1 { return pick(after_several, played) }
  if played.amendments.size == 1 { return pick(after_one, played) }
  if are_wards_equal(played) { return "All five exactly equal. I may have it framed." }
  pick(after_none, played)
}

pub fn minute(amendment: Amendment) -> Text {
  match amendment {
    :handover(Handover { from, to, people, crowded, sparse, .. }) =>
      "{from.title} ({crowded}) gives {words.people(people)} to {to.title} ({sparse})."
    :redrawing(Redrawing { before, after, .. }) => {
      changes = Ward.all
        .filter(ward => before[Int(ward)] != after[Int(ward)])
        .map(ward => "{ward.title} from {before[Int(ward)]} to {after[Int(ward)]}")
      "Redrawn: {changes.join(", ")}."
    }
  }
}

fn are_wards_equal(played: Game) -> Bool {
  sizes = populations(played.town.map.owners, played.town.census())
  sizes.min() == sizes.max()
}

// Goes through the lines as the town fills up, so that he seldom repeats himself.
fn pick(lines: [Str], played: Game) -> Text {
  lines[played.town.lots.count(lot => lot is :built(_)) % lines.size]
}
