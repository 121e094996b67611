import widgets/tooltips
import ./panels/bell_board { BellBoard }
import ./panels/controls { Controls }
import ./picture/mansion { Mansion }

view Page() {
  <main class="light">
    <header class="masthead">
      <h1>"Every Bell at Once"</h1>
    </header>
    <div class="stage">
      <Controls/>
      <Mansion/>
      <BellBoard/>
    </div>
    <tooltips.Tooltips/>
  </main>
}
