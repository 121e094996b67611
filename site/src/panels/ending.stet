// The aims while the game is on, and the reckoning once it's over.
import icons { Icon }
import widgets/dialog
import ../game
import ../rules/accounts { pounds }
import ../rules/aims { Aim }
import ./records { ChartLink }

pub view Aims() {
  <div class="sheet">
    <AimList/>
    <button class="small" on.click={start_again()}>"Start again from 1890"</button>
  </div>
}

view AimList() {
  <ul>
    for aim in Aim.all {
      progress = aim.progress(game.current)
      is_met = aim.is_met(game.current)
      <li class="aim" class.met={is_met}>
        <Icon name={if is_met { icons.circle_check_big } else { icons.circle_dashed }}/>
        <h3>{aim.label}</h3>
        <strong>
          if aim == :fortune { "{pounds(progress)}" } else { "{progress} of {aim.target}" }
        </strong>
        <p>{aim.description()}</p>
        <progress
          aria-label={aim.label}
          max={aim.target}
          value={progress.clamp(0, aim.target)}
        ></progress>
      </li>
    }
  </ul>
}

pub view Ending() {
  total = aims.reckoning(game.current)

  <div class="sheet ending" role="status">
    <p class="dates">"1890 to {game.year - 1}"</p>
    <h2>{aims.verdict(game.current)}</h2>
    <p>"The last guest has gone, and for once not a bell is ringing."</p>
    <dl>
      <div><dt>"Hours that your inventions saved"</dt><dd>{total.saved.with_commas()}</dd></div>
      <div><dt>"Hours of new work"</dt><dd>{total.added.with_commas()}</dd></div>
      <div>
        <dt>
          if total.saved >= total.added {
            "Hours really saved"
          } else {
            "Hours more than if nothing had changed"
          }
        </dt>
        <dd>{(total.saved - total.added).abs().with_commas()}</dd>
      </div>
    </dl>
    if total.courtesies > 0 {
      <dl class="courtesy-total">
        <div><dt>"Hours spent on courtesies"</dt><dd>{total.courtesies.with_commas()}</dd></div>
      </dl>
    }
    <p class="leavers">
      if total.left == 0 { "Nobody" } else { "{total.left.with_noun("servant", "servants")}" }
      " left of their own accord."
    </p>
    <AimList/>
    <p><ChartLink>"See the chart"</ChartLink></p>
  </div>
}

pub action start_again() {
  skip if running

  seen = game.current
  if await dialog.confirm(
    "Start again from 1890?",
    detail: "This game and its chart will be lost.",
    accept: "Yes, start again",
    is_destructive: true,
  ) {
    game.start_again(seen)
  }
}
