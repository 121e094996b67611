import extra/zoomable { Zoomable }
import widgets/dialog
import widgets/tooltips
import ./commands
import ./panels/bell_board { BellBoard }
import ./panels/controls { Controls }
import ./panels/desk { Desk }
import ./panels/help { Help }
import ./panels/masthead { Masthead }
import ./panels/records { Records }
import ./picture/mansion { Mansion }
import ./sight

view Page() {
  <div class="page light" on.keydown={commands.handle_key(event)}>
    <Masthead/>
    <main on.focusin={sight.follow_focus()}>
      <div class="stage">
        <Controls/>
        <Zoomable label="The house" class="zoom" most={4.0}><Mansion/></Zoomable>
        <BellBoard/>
      </div>
      <Desk/>
      <Records/>
    </main>
    <Help/>
    <dialog.ConfirmDialog/>
    <tooltips.Tooltips/>
  </div>
}
