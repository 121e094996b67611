// The reckoning once the game is over.
import ../game
import ../rules/aims
import ./aims_panel { AimList }
import ./records { ChartLink }

pub view Ending() {
  total = aims.reckoning(game.current)

  <div class="ending" role="status">
    <p class="dates">"1890 to {game.year - 1}"</p>
    <h2>{aims.verdict(game.current)}</h2>
    <p>"The last guest has gone, and for once not a bell is ringing."</p>
    <dl>
      <div><dt>"Hours that your inventions saved"</dt><dd>{total.saved.with_commas()}</dd></div>
      <div><dt>"Hours of new work"</dt><dd>{total.added.with_commas()}</dd></div>
      <div>
        <dt>
          if total.saved >= total.added {
            "Hours really saved"
          } else {
            "Hours more than if nothing had changed"
          }
        </dt>
        <dd>{(total.saved - total.added).abs().with_commas()}</dd>
      </div>
    </dl>
    if total.courtesies > 0 {
      <dl class="courtesy-total">
        <div><dt>"Hours spent on courtesies"</dt><dd>{total.courtesies.with_commas()}</dd></div>
      </dl>
    }
    <p class="leavers">
      if total.left == 0 { "Nobody" } else { "{total.left.with_noun("servant", "servants")}" }
      " left of their own accord."
    </p>
    <AimList/>
    <p><ChartLink>"See the chart"</ChartLink></p>
  </div>
}
