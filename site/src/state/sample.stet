// The sample that's being matched.
import ../catalog/designs { Design }

pub var look = Design.sign_up.look()
pub var label = Text(Design.sign_up.label)
