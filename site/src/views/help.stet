import widgets/dialog
import widgets/shortcuts { KeyCaps }

pub view Help(on.close) {
  <dialog.Dialog class="help" aria-label="How to play" on.close={on.close()}>
    <h2 tabindex="-1" autofocus>"How to play"</h2>
    <dl>
      <dt>"Race"</dt>
      <dd>
        "Pick a few swimmers and send them off. You see only their order. Nobody ever ties, tires or improves."
      </dd>
      <dt>"Deduce"</dt>
      <dd>
        "If Aria beat Bobbin, and Bobbin beat Conga, then Aria is faster than Conga. The diagram follows every such chain, and grays out whoever can no longer be the answer."
      </dd>
      <dt>"Beware"</dt>
      <dd>
        "There's no secret ranking to stumble on. The Current makes up each result as it goes, to tell you as little as it can. But it never contradicts itself."
      </dd>
      <dt>"Announce"</dt>
      <dd>
        "Name the podium, or in later rounds the middle swimmer, once it's proved. If it isn't, you'll be shown a ranking that fits every heat and says that you're wrong."
      </dd>
      <dt>"Pearls"</dt>
      <dd>
        "Make par without the coach for three pearls. Come within two of par for two, and finish at all for one. A false call costs as much as a heat."
      </dd>
      <dt>"Debrief"</dt>
      <dd>
        "After a win, step through your heats beside the coach's. The pace is how many you'd have run in all if the coach had taken over, so it shows where you fell behind."
      </dd>
      <dt>"Practice"</dt>
      <dd>
        "Try from here plays on from any step of a debrief, with the coach for free. It isn't saved, and earns no pearls. Swim in this order has the swimmers finish in the order that you picked them, so long as that fits the earlier heats."
      </dd>
      <dt>"Keys"</dt>
      <dd>
        "Type a swimmer's initial to pick it. Then "
        <KeyCaps keys="enter"/>
        " swims or announces, and "
        <KeyCaps keys="escape"/>
        " backs out. The left and right arrows step through a debrief."
      </dd>
    </dl>
    <footer><button class="primary" on.click={on.close()}>"Dive in"</button></footer>
  </dialog.Dialog>
}
