// A lab log that turns daily film thickness checks into control charts.
import messages { translate }
import widgets/tooltips
import ./board { Board }

view Page() {
  <div class="page">
    <header class="masthead">
      <span class="logo" aria-hidden="true"></span>
      <h1>{translate("Daily Test Wafer Chart")}</h1>
    </header>
    <main>
      <Board/>
    </main>
    <tooltips.Tooltips/>
  </div>
}
