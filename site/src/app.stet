import widgets/dialog
import widgets/tooltips
import ./panels/bell_board { BellBoard }
import ./panels/controls { Controls }
import ./panels/masthead { Masthead }
import ./panels/outlook { Outlook }
import ./picture/mansion { Mansion }

view Page() {
  <div class="page light">
    <Masthead/>
    <main>
      <div class="stage">
        <Controls/>
        <Mansion/>
        <BellBoard/>
      </div>
      <aside class="desk" aria-label="Your desk">
        <Outlook/>
      </aside>
    </main>
    <dialog.ConfirmDialog/>
    <tooltips.Tooltips/>
  </div>
}
