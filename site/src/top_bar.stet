import icons { Icon }
import widgets/dialog
import widgets/tooltips
import ./bells
import ./help { Help }
import ./opening
import ./rival { Rival }
import ./session

pub view TopBar() {
  var shows_help = false

  <header class="top">
    <img src="/icon.svg" alt="" width="32" height="32"/>
    <h1>"Roll a Faster Ramp"</h1>
    <button class="ghost" aria-label="How to play" on.click={@shows_help = true}>
      <Icon name={icons.book_open}/><span class="wide-only">"How to play"</span>
    </button>
    <button
      class="ghost icon"
      aria-label="Sound"
      aria-pressed={bells.is_on}
      on.click={bells.toggle()}
    >
      <Icon name={if bells.is_on { icons.volume_2 } else { icons.volume_x }}/>
    </button>
    <div class="segmented" role="group" aria-label="Your rival">
      for opponent in Rival.all {
        is_playing = session.current.rival == :computer(opponent)
        <button
          aria-pressed={is_playing}
          data-tip="Tries each move against {opponent.futures.with_noun("future", "futures")}"
          on.click={if not is_playing { opening.new_game(opponent) }}
        >
          "{opponent.title} "<small>{opponent.level}</small>
        </button>
      }
    </div>
    <button on.click={opening.new_game(session.computer_rival)}>"New game"</button>
  </header>
  if @shows_help { <Help on.close={@shows_help = false}/> }
  <dialog.ConfirmDialog/>
  <tooltips.Tooltips/>
}
