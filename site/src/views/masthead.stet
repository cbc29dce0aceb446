// The title, the name of the set, and the buttons that aren't about this round.
import icons { Icon }
import ./help { Help }
import ./set_list { SetList }
import ../rules/tour
import ../sets
import ../speaker

pub view Masthead() {
  var shows_sets = false
  var shows_help = false

  <div class="masthead">
    <hgroup>
      <h1>"One Putt, " <span>"Five Greens"</span></h1>
      <p>{tour.title(sets.number)}</p>
    </hgroup>
    <div class="buttons">
      <button aria-label="Sets" on.click={@shows_sets = true}>
        <Icon name={icons.list_music}/><span class="words">"Sets"</span>
      </button>
      <button aria-label="How to play" on.click={@shows_help = true}>
        <Icon name={icons.info}/><span class="words">"How to play"</span>
      </button>
      <button
        class="icon"
        aria-label="Sound"
        aria-pressed={speaker.is_on}
        on.click={speaker.toggle()}
      >
        <Icon name={if speaker.is_on { icons.volume_2 } else { icons.volume_x }}/>
      </button>
    </div>
  </div>
  if @shows_sets { <SetList on.close={@shows_sets = false}/> }
  if @shows_help { <Help on.close={@shows_help = false}/> }
}
