// Says in words what the console has just done.
import ./beam { Beam }
import ./frame { Frame }
import ./scanline { winner }
import ./sprite { Sprite }

pub fn narrate(frame: Frame, beam: Beam) -> Text {
  match beam.stage {
    :searching(0) =>
      "Line {beam.line} begins with {frame.limit.with_noun("empty slot", "empty slots")}."
    :searching(checked) => narrate_check(frame, beam.line, checked - 1)
    :drawing(x) => "Pixel {x}: {narrate_pixel(frame, beam.line, x)}"
  }
}

fn narrate_check(frame: Frame, line: Int, rank: Int) -> Text {
  name = frame.order[rank].name()
  match frame.searches[line].verdicts[rank] {
    :elsewhere => "{name} isn't on line {line}, so the search moves on."
    :slot(slot) => "{name} is on line {line}, and takes slot {slot + 1} of {frame.limit}."
    :dropped => "{name} is on line {line}, but there's no slot left. It loses this row."
  }
}

fn narrate_pixel(frame: Frame, line: Int, x: Int) -> Text {
  slots = frame.searches[line].slots
  slot = winner(slots, x, line) else return narrate_background(frame, line, x)
  clear = slots[..slot].filter(sprite => sprite.contains(x, line))
  covered = slots[slot + 1..].filter(sprite => sprite.color_at(x, line) is not none)

  var text = ""
  if not clear.is_empty() { text.add("{are_transparent(clear)}, so ") }
  text.add("{slots[slot].name()} wins from slot {slot + 1}")
  if not covered.is_empty() { text.add(", and covers {names(covered)}") }
  text + "."
}

fn narrate_background(frame: Frame, line: Int, x: Int) -> Text {
  slots = frame.searches[line].slots
  missing = frame.order.first_where(sprite => sprite.color_at(x, line) is not none)
  if missing is some(sprite) {
    return "{sprite.name()} belongs here, but it has no slot, so the background shows."
  }

  clear = slots.filter(sprite => sprite.contains(x, line))
  if clear.is_empty() { return "no slot has anything here, so the background shows." }
  "{are_transparent(clear)}, so the background shows."
}

fn are_transparent(sprites: [Sprite]) -> Text {
  "{names(sprites)} {if sprites.size == 1 { "is" } else { "are" }} transparent here"
}

// Such as "Coin A, Coin B and Bat C".
pub fn names(sprites: [Sprite]) -> Text {
  all = sprites.map(sprite => sprite.name())
  if all.size < 2 { return all.join("") }
  "{all[..all.size - 1].join(", ")} and {all[all.size - 1]}"
}
