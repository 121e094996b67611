// The three aims, and how far the player has got with each.
import icons { Icon }
import ../commands
import ../game
import ../rules/accounts { pounds }
import ../rules/aims { Aim }

pub view Aims() {
  <div class="sheet">
    <AimList/>
    <button class="small" on.click={commands.start_again()}>"Start again from 1890"</button>
  </div>
}

pub view AimList() {
  <ul>
    for aim in Aim.all {
      progress = aim.progress(game.current)
      is_met = aim.is_met(game.current)
      <li class="aim" class.met={is_met}>
        <Icon name={if is_met { icons.circle_check_big } else { icons.circle_dashed }}/>
        <h3>{aim.label}</h3>
        <strong>
          if aim == :fortune { "{pounds(progress)}" } else { "{progress} of {aim.target}" }
        </strong>
        <p>{aim.description()}</p>
        <progress
          aria-label={aim.label}
          max={aim.target}
          value={progress.clamp(0, aim.target)}
        ></progress>
      </li>
    }
  </ul>
}
