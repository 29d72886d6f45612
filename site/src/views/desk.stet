// The clerk, and his minutes of the latest move.
import ../remarks
import ../session

live amendments = session.current.amendments

pub view Desk() {
  task begin_at_the_top {
    restart on @amendments

    Window.scroll("minutes", 0, 0)
  }

  <section class="panel desk">
    <div class="speaker">
      <Portrait is_flustered={@amendments.size > 1}/>
      <div>
        <h2>"Mr. Tittle, clerk"</h2>
        <q>{remarks.remark(session.current)}</q>
      </div>
    </div>
    // Several changes may need scrolling, so the keys have to reach them.
    <ol
      id="minutes"
      class="note"
      aria-label="Boundary changes"
      aria-live="polite"
      tabindex={if @amendments.size > 1 { 0 } else { none }}
    >
      for at, amendment in @amendments key at { <li>{remarks.minute(amendment)}</li> }
    </ol>
  </section>
}

view Portrait(is_flustered: Bool) {
  <svg viewBox="0 0 80 84" aria-hidden="true">
    <path class="white" d="M59 42Q59 14 77 3Q78 26 59 42Z"/>
    <path class="coat" d="M8 83Q10 63 32 60H48Q70 63 72 83Z"/>
    <path class="white" d="M30 60L40 82L50 60Z"/>
    <path class="tie" d="M40 68L30 63V73ZL50 63V73Z"/>
    <path class="hair" d="M22 22Q8 26 13 34Q8 42 21 45ZM58 22Q70 28 66 34Q71 42 59 45Z"/>
    <ellipse class="skin" cx="40" cy="36" rx="20" ry="26"/>
    <circle class="white" cx="31" cy="35" r="7"/>
    <circle class="white" cx="49" cy="35" r="7"/>
    <path class="pupils" d="M33 35h0M51 35h0"/>
    <path d="M38 34h4M40 37l3 9h-4M33 11q3 -8 11 -6"/>
    <path class="hair" d="M40 48Q31 46 26 53Q35 55 40 50Q45 55 54 53Q49 46 40 48Z"/>
    if is_flustered {
      <path d="M25 23l9 -4M55 23l-9 -4"/>
      <circle class="coat" cx="40" cy="56.5" r="2.2"/>
      <path class="sweat" d="M12 8q-7 10 0 10t0 -10Z"/>
    } else {
      <path d="M25 25h10M45 23q5 -5 10 0M37 57h6"/>
    }
  </svg>
}
