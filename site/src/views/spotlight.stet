// The swimmer under the pointer or the focus, whose chains light up in the diagram.
import ../cast { Creature }
import ../regatta
import ../rules/ranking { Swimmer }

// This isn't a swimmer's number, since those change with the round.
var creature: Creature? = none

pub live swimmer: Swimmer? = if @creature is some(creature) {
  regatta.cast.find(creature)
} else {
  none
}

pub fn shine_on(target: Creature) { @creature = target }

pub fn leave(target: Creature) {
  if @creature == target { @creature = none }
}

pub fn is_faster(other: Swimmer) -> Bool {
  @swimmer is some(lit) and regatta.game.evidence.beats(other, lit)
}

pub fn is_slower(other: Swimmer) -> Bool {
  @swimmer is some(lit) and regatta.game.evidence.beats(lit, other)
}
