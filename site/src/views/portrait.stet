// The creatures' pictures. Each takes its colors from the cast. They're drawn facing right, and
// then mirrored, since the fastest are on the left everywhere on the page.
import ../cast { Creature }

pub view Portrait(creature: Creature) {
  <svg
    class="portrait"
    viewBox="0 0 80 56"
    aria-hidden="true"
    data-creature={creature.title}
    style.--hue={creature.hue}
    style.--trim={creature.trim}
    style.--skin={creature.skin}
  >
    match creature.species {
      :mermaid => <Mermaid/>
      :seahorse => <Seahorse/>
      :eel => <Eel/>
    }
  </svg>
}

view Mermaid() {
  <path class="trim" d="M69 12C62 2 51 6 46 10C42 13 37 9 32 11C34 20 47 26 58 24Z"/>
  <path
    class="pale fin"
    d="M20 30C16 19 9 15 3 16C7 21 8 26 10 29C7 32 5 37 5 43C12 41 17 37 20 30Z"
  />
  <path class="skin" d="M43 27C50 27 54 24 58 23L62 32C57 35 52 37 46 39Z"/>
  <path class="body" d="M45 26C36 24 29 34 16 28C21 44 38 46 49 38C45 35 44 31 45 26Z"/>
  <path class="scales" d="M39 30q-3 2 0 4q-3 2 0 4M33 33q-3 2 0 4M27 34q-2 2 0 3"/>
  <path class="body" d="M51 26L55 24L59 34L54 36Z"/>
  <path class="arm" d="M58 29Q65 38 75 34"/>
  <circle class="skin" cx="63" cy="19" r="9.5"/>
  <path class="trim" d="M53 22C50 8 68 4 73 15C68 16 64 14 62 12C61 17 58 20 53 22Z"/>
  <path class="star" d="M56 7l1.4 2.8 3 .4-2.2 2.2.5 3-2.7-1.4-2.7 1.4.5-3-2.2-2.2 3-.4Z"/>
  <circle class="pupil" cx="67" cy="19.5" r="1.5"/>
  <path class="smile" d="M65 24q2.5 1.5 4.5-.5"/>
}

view Seahorse() {
  <path class="trim fin" d="M35 31L21 22Q17 31 22 39Z"/>
  <path class="trim" d="M33 17L26 13L32 10L29 3L37 5L39 0L44 5Z"/>
  <path class="curl" d="M39 38C33 45 35 53 42 53C48 53 49 46 44 46"/>
  <path
    class="body"
    d="M33 16C36 24 29 27 31 35C32 40 34 42 34 46C44 43 52 39 51 31C50 26 45 24 45 18Z"
  />
  <path class="skin" d="M45 24C53 29 53 38 40 43C45 37 42 30 45 24Z"/>
  <path class="body" d="M47 11C52 14 56 14 61 13Q64 17 61 21C55 19 51 20 46 22Z"/>
  <circle class="body" cx="41" cy="14" r="10"/>
  <path class="scales" d="M34 28h5M34 33h6M36 38h4"/>
  <Eye x={44} y={13}/>
}

view Eel() {
  <path class="frill" d="M7 29C14 38 21 38 27 28S42 13 50 21"/>
  <path
    class="body"
    d="M2 27C12 40 20 40 26 29C33 15 45 16 52 23C55 25 58 19 66 19C74 19 79 25 78 30C77 36 69 39 61 39C49 39 44 26 37 35C28 51 9 50 2 27Z"
  />
  <path class="spots" d="M15 40h0M23 40h0M30 33h0M36 26h0M44 25h0M51 30h0"/>
  <path class="trim fin" d="M59 33L50 38Q53 44 58 42Z"/>
  <path class="smile" d="M66 32q5 3 10-1"/>
  <Eye x={67} y={25}/>
}

view Eye(x: Int, y: Int) {
  <circle fill="white" cx={x} cy={y} r="3.8"/>
  <circle class="pupil" cx={x + 1} cy={y} r="2"/>
}
