// A generic function is proved for the types that it's called with, so this file calls the package.
import ./unknowns { Condition, Convention, Translation }

pub fn translate_text(
  condition: Condition<Text>,
  source: Convention,
  target: Convention,
  always_present: [Text],
) -> Translation<Text> {
  unknowns.translate(condition, source, target, always_present)
}
