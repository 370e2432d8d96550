// What the round asks for, how it's going, and the heats so far.
import ../regatta
import ../rules/goal { contenders }

pub view Brief() {
  live round = regatta.round

  <section class="brief panel">
    <h2>{@round.title}</h2>
    <p>"Find the three fastest of {@round.size}, in order. The course has {@round.lanes} lanes."</p>
    <dl>
      <div><dt>"Heats"</dt><dd id="heats">"{regatta.game.evidence.heats.size}"</dd></div>
      <div><dt>"Par"</dt><dd id="par">"{@round.par}"</dd></div>
      <div>
        <dt>"Still in it"</dt>
        <dd id="contenders">"{contenders(regatta.game.evidence, @round.goal).size}"</dd>
      </div>
    </dl>
  </section>
}

pub view Results() {
  live heats = regatta.game.evidence.heats

  <section class="results panel">
    <h2>"Results"</h2>
    if @heats.is_empty() {
      <p>
        "There's no stopwatch. All that you'll ever see is the order of each heat, and it will be written here."
      </p>
    }
    <ol>
      for number, heat in @heats key number {
        <li>{heat.map(swimmer => regatta.names[swimmer]).join(" › ")}</li>
      }
    </ol>
  </section>
}
