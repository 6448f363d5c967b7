import ./reader { File }

fn card_for(text: Str) -> Text {
  read = instructions.read([File { name: "rex", text }])
  render(read, passes.plan(read.dog))
}

test "a whole card" {
  text = """
    guard #1: 1 in
    guard #7: 3 mm
    region dog
    region head, legs, tail in dog
    region paws in legs
    region ears in head
    region ear tips in ears
    clip dog: #7
    clip head, paws: #1
    leave tail, ear tips
    protect ears: 2 cm
    protect ear tips, tail: 15 mm
    """
  expect card_for(text) == """
    CLIP CARD
    Layers: rex

    Guard #1 (1 in)
      [ ] 1. Clip head
               steer around ear tips (PROTECTED, at least 2 cm)
      [ ] 2. Clip paws

    Guard #7 (3 mm)
      [ ] 3. Clip dog
               steer around head (has a PROTECTED part)
               steer around tail (PROTECTED, at least 15 mm)
               steer around paws

    Region          Ends at  Pass  Minimum  Chosen at
    dog             3 mm     3     -        rex:8
      head          1 in     1     -        rex:9
        ears        1 in     1     2 cm     rex:9
          ear tips  uncut    -     2 cm     rex:10
      legs          3 mm     3     -        rex:8
        paws        1 in     2     -        rex:9
      tail          uncut    -     15 mm    rex:10

    """
}

test "a warning reaches up from a protected part at any depth" {
  text = """
    guard #7: 3 mm
    region dog
    region legs in dog
    region paws in legs
    region toes in paws
    region nails in toes
    clip dog: #7
    leave legs
    protect {each("paws", "toes", "nails")}: 1 cm
    """
  expect card_for(text).contains(" steer around legs (has a PROTECTED part)\n")
}

test "an area can have both warnings, and equal lengths keep their own wording" {
  text = """
    guard steel: 12.7 mm
    guard blue: 1/2 in
    guard #10: 1.5 mm
    region dog
    region head, legs in dog
    region ears in head
    region ear edges in ears
    region ear tips in ear edges
    region paws in legs
    clip dog, paws: steel
    clip head: blue
    clip legs: #10
    protect head: 1.27 cm
    protect ear tips: 1/2 in
    """
  expected = """
    CLIP CARD
    Layers: rex

    Guard blue (1/2 in)
      [ ] 1. Clip head

    Guard steel (12.7 mm)
      [ ] 2. Clip dog
               steer around head (PROTECTED, at least 1.27 cm; has a PROTECTED part)
      [ ] 3. Clip paws

    Guard #10 (1.5 mm)
      [ ] 4. Clip legs
               steer around paws

    Region            Ends at  Pass  Minimum  Chosen at
    dog               12.7 mm  2     -        rex:10
      head            1/2 in   1     1.27 cm  rex:11
        ears          1/2 in   1     1.27 cm  rex:11
          ear edges   1/2 in   1     1.27 cm  rex:11
            ear tips  1/2 in   1     1/2 in   rex:11
      legs            1.5 mm   4     -        rex:12
        paws          12.7 mm  3     -        rex:10

    """
  expect card_for(text) == expected
}

test "a card with no passes says so" {
  expect card_for("region dog") == """
    CLIP CARD
    Layers: rex

    Nothing to clip.

    Region  Ends at  Pass  Minimum  Chosen at
    dog     uncut    -     -        -

    """
}
