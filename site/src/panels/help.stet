// How to play, with a list of the keys.
import widgets/dialog
import widgets/shortcuts
import ../commands
import ../rules/accounts { cost_of_brochure, pounds }
import ../rules/chronicle { first_year, load_limit, yearly_fall_in_load }
import ../rules/shifts { Shift }

fn shift_terms() -> Text {
  Shift.all.map(shift => "{shift.label} is {shift.hours}, for {shift.pay}% pay.").join(" ")
}

pub view Help() {
  if not commands.is_help_open { return }
  <dialog.Dialog class="help" aria-label="How to play" on.close={commands.close_help()}>
    <h2 tabindex="-1" autofocus>"How to play"</h2>
    <p>
      "You run a guesthouse from 1890 to 1929. The week on show stands for the whole year, and is played again whenever you change the plan. Nothing is final until you close the year."
    </p>
    <ul>
      <li>
        <strong>"Inventions"</strong>
        " shorten errands, and each gives the guests an idea. Once a servant has brought them a comfort they expect it, and ring for it more each year."
      </li>
      <li>
        <strong>"The fee."</strong>
        " Each dot above its slider is a guest, at the most they'll pay. Comforts and prompt service raise that, but a comfort that's three years old is worth half as much."
      </li>
      <li>
        <strong>"The brochure."</strong>
        " Each year you may boast of one comfort that's on offer, for {pounds(cost_of_brochure)} of upkeep. Tick it beside its courtesy or invention. That year it adds twice its pence for each guest whose habit isn't settled yet, and the usual half for the rest, so long as the staff can provide it. When you close the year, those who stayed and have had it take it for granted. Their habit is settled without the usual three years, so they ring for it as often as they ever will, and pay half. Withdrawing the courtesy or sending back the invention takes it out, and each year opens with no brochure."
      </li>
      <li>
        <strong>"The staff."</strong>
        " The oldest bell goes to the nearest free servant who does that work and can finish before going off duty. Nobody works on a day off, and wages keep rising."
      </li>
      <li>
        <strong>"Shifts."</strong>
        " {shift_terms()} Guests pay for a comfort only if someone who does that work is on duty for some of the hours when it's rung for, though any shift will do for laundry. The staff list shows the hours in which bells are late or missed."
      </li>
      <li>
        <strong>"Hard years."</strong>
        " A servant's load is the week's hours on duty plus the hours on errands. The limit is {load_limit(first_year)} in {first_year} and falls by {yearly_fall_in_load} each year, and a load above it makes the year hard. After a hard year a servant gives notice, and after two running they leave. A year that isn't hard withdraws the notice. The outlook warns who will give notice or leave. A five-day year counts toward your aim only if it's hard for nobody."
      </li>
      <li>
        <strong>"Hiring."</strong>
        " From 1891 the agency charges a year's All day, six-day wage for each new hand, once, unless you dismiss them in the same year. If you've dismissed any of last year's staff from that role this year, they come back first, latest first, for no fee and just as they were. There are twenty beds."
      </li>
    </ul>
    <shortcuts.Sheet commands={commands.keyboard} class="keys"/>
    <button class="primary" on.click={commands.close_help()}>"Back to the house"</button>
  </dialog.Dialog>
}
