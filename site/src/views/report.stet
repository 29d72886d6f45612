// The reckoning at the end of a game.
import widgets/dialog
import ../dialogs
import ../rules/arrivals { town_name }
import ../session
import ../sharing
import ./goals { Goals }
import ./two_towns { TwoTowns }

table judgment(rosettes: Int) -> Str {
  0    => "No rosettes. The wards wriggled free."
  1    => "One rosette, and a polite letter."
  2    => "Two rosettes. There’s talk of a plaque."
  else => "Three rosettes! They’re measuring you for a statue."
}

pub view Report(on.close) {
  rosettes = session.record.commission.rosettes(session.current) else return

  <dialog.Dialog aria-label="Final report" class="report" on.close={on.close()}>
    <div class="stack">
      <hgroup>
        <h2 tabindex="-1" autofocus>"{town_name(session.record.number)} is finished"</h2>
        <p>{judgment(rosettes)}</p>
      </hgroup>
      <Goals/>
      <TwoTowns outcome={session.outcome}/>
      <div class="row">
        <button on.click={on.close()}>"Back to town"</button>
        <button on.click={sharing.copy_link()}>"Copy link"</button>
        <button on.click={session.start(session.record.number, session.record.commission)}>
          "Play it again"
        </button>
        <button class="primary" on.click={dialogs.show(:new_town)}>"Another town"</button>
      </div>
    </div>
  </dialog.Dialog>
}
