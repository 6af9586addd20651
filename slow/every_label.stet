// Places each number's label on the map of each different secret, at the largest that a label gets.
// It takes about three minutes: stet run --release slow/every_label.stet
import /site/src/atlas { chart, width }
import /site/src/flow { survey }
import /site/src/label { label_place, label_scale, narrowest_map_pixels }
import /site/src/machine { Level, invent }

const most_pixels = 32.0

fn main() -> u8 {
  scale = label_scale(narrowest_map_pixels)
  var seen = Set<Text>(), widest_gap = 0.0
  for level in Level.all {
    for serial in 1..=9999 {
      secret = invent(level, serial).secret()
      name = secret.map(step => step.name).join(" ")
      if seen.has(name) { continue }
      seen.add(name)

      atlas = chart(survey(secret))
      for number in 0..10_000 {
        (label, dot) = (label_place(atlas, number, scale), atlas.sites[number].point)
        gap = max((label.x - dot.x).abs() - 26.0 * scale, (label.y - dot.y).abs() - 12.0 * scale)
        widest_gap = max(widest_gap, gap * narrowest_map_pixels / width)
      }
    }
  }

  Console.print(
    "On {seen.size} maps, no label is over {widest_gap.to_fixed(1)} pixels from its dot."
  )
  if widest_gap <= most_pixels { 0 } else { 1 }
}
