import widgets/dialog
import widgets/tooltips
import ./panels/bell_board { BellBoard }
import ./panels/controls { Controls }
import ./panels/desk { Desk }
import ./panels/masthead { Masthead }
import ./panels/records { Records }
import ./picture/mansion { Mansion }

view Page() {
  <div class="page light">
    <Masthead/>
    <main>
      <div class="stage">
        <Controls/>
        <Mansion/>
        <BellBoard/>
      </div>
      <Desk/>
      <Records/>
    </main>
    <dialog.ConfirmDialog/>
    <tooltips.Tooltips/>
  </div>
}
