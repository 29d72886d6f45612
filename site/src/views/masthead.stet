// The bar along the top, with the title and the calendar of turns and elections.
import icons { Icon }
import ../dialogs
import ../rules/arrivals { turn_count, turns_per_term }
import ../session

live turns_taken = session.current.turns_taken

pub view Masthead() {
  <header class="masthead">
    <h1>"The Wriggling Wards"</h1>
    <Calendar/>
    <div class="buttons">
      <button
        class="ghost"
        aria-label="Undo"
        disabled={not session.can_undo}
        on.click={session.undo()}
      >
        <Icon name={icons.undo_2}/><span class="wide-only">"Undo"</span>
      </button>
      <button class="ghost" aria-label="New town" on.click={dialogs.show(:new_town)}>
        <Icon name={icons.map}/><span class="wide-only">"New town"</span>
      </button>
      <button class="ghost" aria-label="My towns" on.click={session.show_my_towns()}>
        <Icon name={icons.library}/><span class="wide-only">"My towns"</span>
      </button>
      <button class="ghost" aria-label="How to play" on.click={dialogs.show(:help)}>
        <Icon name={icons.book_open}/><span class="wide-only">"How to play"</span>
      </button>
    </div>
  </header>
}

view Calendar() {
  <div class="calendar">
    <p class="town">{arrivals.town_name(session.record.number)}</p>
    <p>
      if session.current.has_election_to_come() {
        turns_left = turns_per_term - @turns_taken % turns_per_term
        "Election {session.current.elections.size + 1} of {arrivals.term_count} in "
        <strong>{turns_left.with_noun("turn", "turns")}</strong>
      } else {
        "The last election is over"
      }
    </p>
    <div class="track">
      for turn in 1..=turn_count {
        <span class="turn" class.past={turn <= @turns_taken}></span>
        if turn % turns_per_term == 0 {
          <BallotBox number={turn / turns_per_term}/>
        }
      }
    </div>
  </div>
}

view BallotBox(number: Int) {
  <button
    class="plain ballot"
    aria-label="Results of election {number}"
    data-tip="Results of election {number}"
    disabled={number > session.current.elections.size}
    on.click={dialogs.show(:gazette(number - 1))}
  >
    <Icon name={icons.vote}/>
  </button>
}
