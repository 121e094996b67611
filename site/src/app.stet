import widgets/dialog
import widgets/tooltips
import ./panels/bell_board { BellBoard }
import ./panels/controls { Controls }
import ./panels/desk { Desk }
import ./panels/hours_panel { HoursPanel }
import ./panels/masthead { Masthead }
import ./picture/mansion { Mansion }

view Page() {
  <div class="page light">
    <Masthead/>
    <main>
      <div class="stage">
        <Controls/>
        <Mansion/>
        <BellBoard/>
      </div>
      <Desk/>
      <section class="records"><HoursPanel/></section>
    </main>
    <dialog.ConfirmDialog/>
    <tooltips.Tooltips/>
  </div>
}
