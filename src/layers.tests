import ./samples { chosen, comb, line, paw, sample_dog }
import ./dog { Cut }

fn layer_choosing(number: Int, at: Size, cut: Cut) -> Layer {
  var layer = Layer { number }
  layer.choose(at, chosen(cut, layer: number))
  layer
}

test "for the same region, the later layer wins" {
  dog = apply(sample_dog(), [layer_choosing(1, paw, comb(3)), layer_choosing(2, paw, comb(6))])
  expect dog.choices()[paw]?.cut == comb(6)
}

test "a layer may repeat itself, but not contradict itself" {
  var layer = Layer { number: 1 }
  layer.choose(paw, chosen(comb(3), line_number: 5))
  layer.choose(paw, chosen(comb(3), line_number: 6))
  expect layer.choose(paw, chosen(each(comb(6), Cut.leave))) fails Contradiction {
    earlier: line(6),
  }

  expect apply(sample_dog(), [layer]).choices()[paw]?.cut == comb(3)
}
