// The bar under the map, which goes to any move of the game.
import icons { Icon }
import ../session
import ../sharing
import ../timeline

live position = "move {timeline.move} of {timeline.latest}"

pub view TimelineBar() {
  // It takes the focus from a button that goes when it's pressed.
  <section class="panel timeline" aria-label="Timeline" tabindex="-1">
    <div class="controls">
      <button
        class="small watch"
        disabled={timeline.latest == 0}
        on.click={if timeline.is_watching { timeline.pause() } else { timeline.watch() }}
      >
        if timeline.is_watching {
          <Icon name={icons.pause}/>"Pause"
        } else {
          <Icon name={icons.play}/>"Watch"
        }
      </button>
      <input
        type="range"
        aria-label="Move"
        aria-valuetext={@position}
        min="0"
        max={timeline.latest}
        disabled={timeline.latest == 0}
        value={timeline.move}
        on.input={timeline.go_to(value)}
      />
      <button class="small" on.click={sharing.copy_link()}>
        <Icon name={icons.link}/>"Copy link"
      </button>
    </div>
    <div class="whereabouts">
      if timeline.is_looking_back {
        <p class="then">"Looking back: {@position}"</p>
      } else {
        <p class="note">"Today: {@position}"</p>
      }
      if not session.can_build {
        <button class="small" on.click={session.play_on()}>"Play on from here"</button>
      }
      if timeline.is_looking_back {
        <button class="small primary" on.click={timeline.back_to_today()}>"Back to today"</button>
      }
    </div>
  </section>
}
