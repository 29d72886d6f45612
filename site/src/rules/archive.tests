type Step = begin(has_a_move: Bool) | open(u8) | build(Plot) | undo | delete(u8)

test "an archive agrees with a plain list, which has the latest change first" (steps: List<Step>) {
  var kept = Archive("first"), open = "first"
  var model: List<(Text, List<Plot>)> = [("first", [])]
  kept.begin("first", Ledger(1, :markets))
  for count, step in steps {
    at = model.find_where(((key, _)) => key == open) else panic("the open game has gone")
    moves = copy model[at].1
    match step {
      :begin(has_a_move) => {
        first: List<Plot> = if has_a_move { [45] } else { [] }
        open = "game {count}"
        kept.begin(open, Ledger { ..Ledger(1, :markets), moves: first })
        if moves.is_empty() { _ = model.remove(at) }
        model.insert(0, (open, first))
      }
      :open(choice) => {
        open = model[choice % model.size].0
        kept.open(open)
        if moves.is_empty() and model[at].0 != open { _ = model.remove(at) }
      }
      :build(plot) => {
        kept.build(open, plot)
        _ = model.remove(at)
        model.insert(0, (open, moves + [plot]))
      }
      :undo => {
        kept.undo(open)
        if moves.is_empty() { continue }
        _ = model.remove(at)
        model.insert(0, (open, moves[..moves.size - 1]))
      }
      :delete(choice) => if choice % model.size != at {
        kept.delete(model.remove(choice % model.size).0)
      }
    }

    expect kept.open_key() == open
    expect kept.newest_first() == model.map(((key, _)) => key)
    for (key, played) in model { expect kept.ledger_of(key)?.moves == played }
  }
}

test "a game that two tabs have changed is kept both ways, unless this tab had saved its own" {
  (is_saved, theirs) = (each(true, false), each(some(Kept.unreadable), none))
  var kept = Archive("a")
  kept.begin("a", Ledger(1, :markets))
  kept.build("a", 45)
  if is_saved { kept.mark_saved("a") }
  match theirs {
    some(saved) => kept.take_in("a", saved, "spare")
    none => kept.take_in_removal("a", :deleted, "spare")
  }

  expect kept.games.get("a") == theirs and not kept.unsaved.has("a")
  expect kept.games.has("spare") != is_saved
  if not is_saved {
    expect kept.ledger_of("spare")?.moves == [45]
    expect kept.open_key() == "spare" and kept.unsaved.has("spare")
  }
}

test "an unreadable game isn't taken for an empty one" {
  var kept = Archive("a")
  kept.take_in("a", :unreadable, "spare")
  expect kept.open_key() == "a"
  kept.begin("b", Ledger(1, :markets))
  expect kept.newest_first() == ["b", "a"]
}

test "a town that another tab removed is held on to if it was left, or seems to have been" {
  (why, has_a_move, is_held) = each<(Removal?, Bool, Bool)>(
    (:left, false, true),
    (:left, true, true),
    (:deleted, false, false),
    (:deleted, true, false),
    (none, false, true),
    (none, true, false),
  )
  var kept = Archive("a")
  kept.begin("a", Ledger(7, :markets))
  if has_a_move { kept.build("a", 45) }
  kept.mark_saved("a")
  kept.take_in_removal("a", why, "spare")
  expect kept.ledger_of("a") == if is_held { Ledger(7, :markets) } else { none }
  expect kept.unsaved.is_empty()
}
