import widgets/dialog
import ./rules/drill
import ./studio
import ./views/closing { Closing }
import ./views/desk { Desk }

claim before studio.start_over() { dialog.confirm returned true }

// No handler can go around the drill's own rules. Short of starting over, it can only ask for a
// Change, so it can't choose a rung, put back an earlier drill or write to the storage itself.
claim never uses Storage.set except [studio.apply, studio.start_over, studio.can_save]
claim never uses drill.Drill.new except [drill.opening]

action ask_to_start_over() {
  skip if running

  detail = "Your level and your habits will be forgotten."
  if await dialog.confirm(
    "Start over?",
    detail: detail,
    accept: "Forget it all",
    is_destructive: true,
  ) {
    studio.start_over()
  }
}

view Page() {
  <div class="paper light">
    <header class="masthead">
      <h1>"Finish on the Hour"</h1>
      <p>"A back-timing drill for volunteer radio presenters"</p>
    </header>
    <main>
      if studio.now.is_shift_over {
        <Closing drill={studio.now} on.next_shift={studio.deal_next()}/>
      } else {
        <Desk/>
      }
    </main>
    <footer class="colophon">
      "Every song and guest is invented. Your progress stays in this browser. "
      <button class="link" on.click={ask_to_start_over()}>"Start over"</button>
    </footer>
    <dialog.ConfirmDialog/>
  </div>
}
