type Step = begin(has_a_move: Bool) | open(u8) | build(Plot) | undo | delete(u8)

test "an archive agrees with a plain list, which has the latest change first" (steps: List<Step>) {
  var mine = Archive("first"), open = "first"
  var model: List<(Text, List<Plot>)> = [("first", [])]
  mine.begin("first", Ledger(1, :markets))
  for count, step in steps {
    at = model.find_where(((key, _)) => key == open) else panic("the open game has gone")
    moves = copy model[at].1
    match step {
      :begin(has_a_move) => {
        first: List<Plot> = if has_a_move { [45] } else { [] }
        open = "game {count}"
        mine.begin(open, Ledger { ..Ledger(1, :markets), moves: first })
        if moves.is_empty() { _ = model.remove(at) }
        model.insert(0, (open, first))
      }
      :open(choice) => {
        open = model[choice % model.size].0
        mine.open(open)
        if moves.is_empty() and model[at].0 != open { _ = model.remove(at) }
      }
      :build(plot) => {
        mine.build(open, plot)
        _ = model.remove(at)
        model.insert(0, (open, moves + [plot]))
      }
      :undo => {
        mine.undo(open)
        if moves.is_empty() { continue }
        _ = model.remove(at)
        model.insert(0, (open, moves[..moves.size - 1]))
      }
      :delete(choice) => if choice % model.size != at {
        mine.delete(model.remove(choice % model.size).0)
      }
    }

    expect mine.open_key == open
    expect mine.newest_first() == model.map(((key, _)) => key)
    for (key, played) in model { expect mine.ledger_of(key)?.moves == played }
  }
}

test "a game that two tabs have changed is kept both ways, unless this tab had saved its own" {
  (is_saved, theirs) = (each(true, false), each(some(Kept.unreadable), none))
  var mine = Archive("a")
  mine.begin("a", Ledger(1, :markets))
  mine.build("a", 45)
  if is_saved { mine.mark_saved("a") }
  match theirs {
    some(saved) => mine.take_in("a", saved, "spare")
    none => mine.take_in_removal("a", :deleted, "spare")
  }

  expect mine.games.get("a") == theirs and not mine.unsaved.has("a")
  expect mine.games.has("spare") != is_saved
  if not is_saved {
    expect mine.ledger_of("spare")?.moves == [45]
    expect mine.open_key == "spare" and mine.unsaved.has("spare")
  }
}

test "an unreadable game isn't taken for an empty one" {
  var mine = Archive("a")
  mine.take_in("a", :unreadable, "spare")
  expect mine.open_key == "a"
  mine.begin("b", Ledger(1, :markets))
  expect mine.newest_first() == ["b", "a"]
}

test "a town that another tab removed is held on to if it was left, or seems to have been" {
  (why, has_a_move, is_held) = each<(Removal?, Bool, Bool)>(
    (:left, false, true),
    (:left, true, true),
    (:deleted, false, false),
    (:deleted, true, false),
    (none, false, true),
    (none, true, false),
  )
  var mine = Archive("a")
  mine.begin("a", Ledger(7, :markets))
  if has_a_move { mine.build("a", 45) }
  mine.mark_saved("a")
  mine.take_in_removal("a", why, "spare")
  expect mine.ledger_of("a") == if is_held { Ledger(7, :markets) } else { none }
  expect mine.unsaved.is_empty()
}
