import ./announcing
import ./views/chart { Chart }
import ./views/rebuttal { RebuttalDialog }
import ./views/scenery { Scenery }
import ./views/sidebar { Brief, Results }
import ./views/stage { Stage }

view Page() {
  <div class="page dark">
    <Scenery/>
    <h1>"Heats in the Kelp"</h1>
    <main>
      <Brief/>
      <Stage/>
      <Chart/>
      <Results/>
    </main>
    if announcing.rebuttal is some(rebuttal) { <RebuttalDialog rebuttal={rebuttal}/> }
  </div>
}
