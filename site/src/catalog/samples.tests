// Helpers for the tests that try every made-up button against every sample.
import codec
import sha256
import ../rules/looks/look { Look }
import ./designs { Design }
import ./made_up

// The four designs, and then the look of each made-up button.
pub fn every_sample() -> List<Look> {
  Design.all.map(design => design.look()) + made_up.read().variants.map(it => it.look)
}

// Stands for more lines than a test could spell out.
pub fn digest(lines: [Text]) -> Text { codec.hex(sha256.sha256(lines.join("\n"))[..8]) }
