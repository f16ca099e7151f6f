import ./gallery
import ./ring_layout

fn trefoil() -> Run { Run(ring_layout.even_rings(), gallery.pieces[0].routine) }

test "the turntables twist in order, and untwist in the opposite order" {
  var run = trefoil(), letters = ""
  for _ in 0..7 { letters.add(run.advance()?.label.letter else "-") }
  expect letters == "ABCABCA" and run.repeats() == 2

  letters.clear()
  for _ in 0..2 { letters.add(run.retreat()?.label.letter else "-") }
  expect letters == "AC" and run.repeats() == 1

  for _ in 0..6 { letters.add(run.retreat()?.label.letter else "-") }
  expect letters == "ACBACBA-" and run.repeats() == 0
}

test "an empty routine stirs nothing" {
  var run = trefoil()
  run.restart([])
  expect run.advance() is none and run.repeats() == 0
}
