import sim
import ./changes { Action, Misfits }
import ./dog { Cut }
import ./moves { Direction, Move }
import ./samples { body, chosen, comb, leg, line, paw, sample_dog, tail }

fn layer_choosing(number: Int, at: Size, cut: Cut) -> Layer {
  var layer = Layer { number }
  layer.choose(at, chosen(cut, layer: number))
  layer
}

test "for the same region, the later layer wins" {
  dog = apply(sample_dog(), [layer_choosing(1, paw, comb(3)), layer_choosing(2, paw, comb(6))])
  expect dog.choices()[paw]?.cut == comb(6)
}

test "a layer may repeat itself, but not contradict itself" {
  var layer = Layer { number: 1 }
  layer.choose(paw, chosen(comb(3), line_number: 5))
  layer.choose(paw, chosen(comb(3), line_number: 6))
  expect layer.choose(paw, chosen(each(comb(6), Cut.leave))) fails Contradiction {
    earlier: line(6),
  }

  expect apply(sample_dog(), [layer]).choices()[paw]?.cut == comb(3)
}

// A layer with changes spends most of its time on copying choices. To count the copies without a
// clock, each choice gets a line that's far longer than all else that a layer allocates.
const long_line_bytes = 100_000

fn with_long_line(cut: Cut) -> Choice {
  Choice { ..chosen(cut), sources: [Source { ..line(9), text: " ".repeat(long_line_bytes) }] }
}

fn copies_made_by(layer: Layer, edit dog: Dog, guards: [Guard]) -> Int {
  sim.bytes_allocated(() => apply_layer(edit dog, layer, guards)) / long_line_bytes
}

fn guard_of(millimeters: Int) -> Guard {
  :clip(guard) = comb(millimeters) else panic("a comb is a guard")
  guard
}

test "a layer with a change copies each region's own choice at most twice" {
  var dog = sample_dog()
  for at in [body, leg, paw, tail] { dog.choose(at, with_long_line(comb(6))) }

  (at, action) = each(
    (body, Action.keep),
    (tail, Action.reset),
    (tail, Action.move(Move { direction: each(Direction.all), steps: 1 })),
  )
  var layer = Layer { number: 1 }
  layer.change(at, Change { action, source: line(10) })
  expect copies_made_by(layer, edit dog, [guard_of(3), guard_of(6), guard_of(13)]) <= 2 * 4
}

// What the earlier layers and the last one say about a region.
data Mention { was_clipped: Bool, is_clipped: Bool, action: Action? }

test "any layer copies a region's own choice at most twice, and none that's only inherited" (
  mentions: [Mention; 4],
) {
  var dog = sample_dog(), layer = Layer { number: 1 }
  for at, mention in mentions {
    if mention.was_clipped { dog.choose(at, with_long_line(comb(100))) }
    if mention.is_clipped { layer.choose(at, with_long_line(comb(3))) }
    if mention.action is some(action) { layer.change(at, Change { action, source: line(10) }) }
  }

  // A region that a change names may take the choice that it inherited as its own.
  owners = mentions.count(
    mention => mention.was_clipped or mention.is_clipped or mention.action is not none
  )

  // There's room for 99 steps either way, so a move is a mistake only if there's no guard to move.
  guards = List.filled_by(199, at => guard_of(at + 1))
  copies = copies_made_by(layer, edit dog, guards) catch Misfits(_) { return }
  expect copies <= 2 * owners
}
