// Made-up designs that have just come in, for the sample to start from.
import ../rules/looks/look { Look }
import ../rules/looks/paint { hex, white }

pub table Design | title: Str | label: Str {
  sign_up        | "Sign-up"  | "Create account"
  delete         | "Delete"   | "Delete project"
  campaign       | "Campaign" | "Shop the sale"
  toolbar        | "Toolbar"  | "Export"
}

pub fn Design.look(self) -> Look {
  look = match self {
    :sign_up => Look { ..usual, fill: blue, padding: 20, radius: 8 }
    :delete => Look { ..usual, fill: red, ring_color: red, ring_width: 3, ring_offset: 0 }
    :campaign => Look {
      ..usual,
      fill: hex("#e11d74"),
      height: 48,
      padding: 28,
      radius: 0,
      border_width: 2,
      border_color: navy,
      shadow: :hard,
      weight: 800,
      tracking: 8,
      letter_case: :uppercase,
      ring_color: navy,
      ring_width: 3,
      ring_offset: 3,
      opacity: 40,
    }
    :toolbar => Look {
      ..usual,
      fill: white,
      ink: navy,
      height: 30,
      padding: 12,
      radius: 4,
      border_width: 1,
      border_color: hex("#d1d5db"),
      font_size: 13,
      weight: 500,
    }
  }

  Look { ..look, hover_fill: paint.hover_shade(look.fill) }
}

const blue = hex("#2563eb")
const red = hex("#dc2626")
const navy = hex("#111827")

const usual = Look {
  ink: white,
  height: 40,
  padding: 16,
  radius: 6,
  weight: 600,
  ring_color: blue,
  ring_width: 2,
  ring_offset: 2,
}
