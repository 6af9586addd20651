import ./atlas { chart }
import ./flow { survey }
import ./recipe { kaprekar }

test "Kaprekar's first turn leaves 55 numbers, and the seventh leaves two" {
  flow = survey(kaprekar)
  for turns in 0..=8 { expect crowds_after(flow, turns).sum() == 10_000 }
  expect crowds_after(flow, 1).count(crowd => crowd > 0) == 55
  expect crowds_after(flow, 1)[6174] == 384
  expect crowds_after(flow, 7)[6174] == 9990 and crowds_after(flow, 7)[0] == 10
}

test "a drop travels from its number's dot to the next one's" {
  atlas = chart(survey(kaprekar))
  crowds = List.filled_by(10_000, number => if number == 3524 { 8 } else { 0 })
  expect drops(atlas, crowds, 0.0)
    == [Drops { home: 1, width: 4.0, path: dot(atlas.sites[3524].point) }]
  expect drops(atlas, crowds, 1.0)[0].path == dot(atlas.sites[3087].point)
}
