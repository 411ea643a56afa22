import ./studio
import ./views/desk { Desk }

view Page() {
  <div class="paper light">
    <header class="masthead">
      <h1>"Finish on the Hour"</h1>
      <p>"A back-timing drill for volunteer presenters"</p>
    </header>
    <main><Desk/></main>
  </div>
}
