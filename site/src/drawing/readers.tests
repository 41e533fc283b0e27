import shading { direction }

test "a reader is drawn inside its circle, so readers whose circles are apart don't overlap" {
  radius: F32 = each(1.5, 0.9)
  body = Ribosome { at: vec2(3, 4), job: :reading(0), assembled: each(0, 0.5, 1), radius }
  shell = shells([body])[0]
  expect shell.color_at(body.middle() + body.up * 0.3, 0.001).a > 0.2
  for turn in 0..126 {
    expect shell.color_at(body.middle() + direction(F32(turn) / 20) * radius, 0.001).a == 0
  }
}

test "a reader that's adrift is drawn first, and so passes behind one on a strand" {
  seated = Ribosome { at: vec2(3, 4), job: :reading(0), assembled: 1 }
  expect shells([seated, Ribosome(vec2(3, 4))]).map(shell => shell.assembled) == [0, 1]
}
