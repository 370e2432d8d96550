import widgets/dialog
import widgets/tabs
import ./announcing
import ./keys
import ./views/chart { Chart }
import ./views/masthead { Masthead }
import ./views/rebuttal { RebuttalDialog }
import ./views/scenery { Scenery }
import ./views/sidebar { Brief, Results }
import ./views/stage { Stage }

view Page() {
  <div class="page dark" on.keydown={keys.press(event)}>
    <Scenery/>
    <Masthead/>
    <main>
      <tabs.Panel id="rounds" class="board">
        <Brief/>
        <Stage/>
        <Chart/>
        <Results/>
      </tabs.Panel>
    </main>
    <dialog.ConfirmDialog/>
    if announcing.rebuttal is some(rebuttal) { <RebuttalDialog rebuttal={rebuttal}/> }
  </div>
}
