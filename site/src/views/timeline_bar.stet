// The bar under the map, which goes to any move of the game.
import icons { Icon }
import ../timeline

live position = "move {timeline.move} of {timeline.latest}"

pub view TimelineBar() {
  <section class="panel timeline" aria-label="Timeline">
    <div class="controls">
      <button
        class="small watch"
        disabled={timeline.latest == 0}
        on.click={if timeline.is_watching { timeline.pause() } else { timeline.watch() }}
      >
        if timeline.is_watching {
          <Icon name={icons.pause}/>"Pause"
        } else {
          <Icon name={icons.play}/>"Watch"
        }
      </button>
      <input
        type="range"
        id="timeline"
        aria-label="Move"
        aria-valuetext={@position}
        min="0"
        max={timeline.latest}
        disabled={timeline.latest == 0}
        value={timeline.move}
        on.input={timeline.go_to(value)}
      />
    </div>
    <div class="whereabouts">
      if timeline.is_looking_back {
        <p class="then">"Looking back: {@position}"</p>
        <button
          class="small primary"
          on.click={
            timeline.back_to_today()
            Window.focus("timeline")
          }
        >
          "Back to today"
        </button>
      } else {
        <p class="note">"Today: {@position}"</p>
      }
    </div>
  </section>
}
