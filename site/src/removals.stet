// Notes of why games were removed from the browser, for a tab that finds its own gone.
import json { Json }
import ./rules/archive { Removal }

const notes_key = "game.removed"

// Only the latest are kept, so that the towns that were left don't fill the browser.
const notes_kept = 100

data Note { game: Text, why: Removal }
Note is Json { is_saved = true }

// It's none if no note was written, or if the note has since been dropped.
pub fn reason_for(key: Str) -> Removal? { read_notes().last_where(found => found.game == key)?.why }

// A game is removed even if there's no room for its note, since that's how room is made.
pub fn note(key: Str, why: Removal) {
  notes = read_notes() + [Note { game: key, why }]
  _ = Storage.set(:local, notes_key, json.encode(notes[max(notes.size - notes_kept, 0)..]))
}

fn read_notes() -> List<Note> {
  json.try_decode<List<Note>>(Storage.get(:local, notes_key) else "[]") else []
}
