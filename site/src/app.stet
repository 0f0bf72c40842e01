import widgets/dialog
import ./drill/screen { Drill }

view Page() {
  <div class="app dark">
    <header class="masthead"><h1>"Where the Echo Comes From"</h1></header>
    <main><Drill/></main>
    <dialog.ConfirmDialog/>
  </div>
}
