import ./cast { Creature }
import ./views/portrait { Portrait }
import ./views/scenery { Scenery }

view Page() {
  <div class="page dark">
    <Scenery/>
    <h1>"Heats in the Kelp"</h1>
    <ul class="row" style.--portrait="150px">
      for creature in Creature.all {
        <li><Portrait creature={creature}/>{creature.title}</li>
      }
    </ul>
  </div>
}
