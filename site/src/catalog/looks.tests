// What every variant in the catalog comes to, worked out by hand. It has final values alone, and
// uses none of the catalog's rules, shared values or inheritance. So a change to a parent or to a
// shared value fails here for each variant that it reaches, until this says that it was meant.
import colors { Color }
import ../rules/looks/look { Look }
import ../rules/looks/paint { hex, transparent, white }
import ../rules/overriding/overrides
import ./made_up

const blue = hex("#2563eb")
const red = hex("#dc2626")
const green = hex("#15803d")
const amber = hex("#fbbf24")
const navy = hex("#111827")
const silver = hex("#d1d5db")
const cream = hex("#fdf6e3")

// The hover fill of each fill. Most are 36/255 of the way to black, the palest are 15/255, and the
// darkest is 41/255 of the way to white.
table hovered(fill: Str) -> Str {
  "transparent" => "#0000000f"
  "#2563eb"     => "#2055ca"
  "#dc2626"     => "#bd2121"
  "#15803d"     => "#126e34"
  "#fbbf24"     => "#d8a41f"
  "#7c3aed"     => "#6a32cc"
  "#db2777"     => "#bc2166"
  "#0f766e"     => "#0d655e"
  "#337ab7"     => "#2c699d"
  "#449d44"     => "#3a873a"
  "#d9534f"     => "#ba4744"
  "#ffffff"     => "#f0f0f0"
  "#dbeafe"     => "#cedcef"
  "#f3f4f6"     => "#e5e6e8"
  "#fdf6e3"     => "#eee8d6"
  "#111827"     => "#373d4a"
  else          => "unknown"
}

const usual = Look {
  ink: navy,
  height: 40,
  padding: 16,
  radius: 6,
  weight: 600,
  ring_color: blue,
  ring_width: 2,
  ring_offset: 2,
}

fn button(variant: Str, size: Str, shape: Str) -> Look {
  painted = match variant {
    "primary" => Look { ..usual, fill: blue, ink: white }
    "secondary" => Look { ..usual, fill: white, border_width: 1, border_color: silver }
    "ghost" => Look { ..usual, ink: blue }
    else => Look { ..usual, fill: red, ink: white, ring_color: red }
  }

  shaped = Look { ..painted, radius: if shape == "pill" { 999 } else { 6 } }
  match size {
    "small" => Look { ..shaped, height: 32, padding: 12, font_size: 13 }
    "large" => Look { ..shaped, height: 48, padding: 24, font_size: 16 }
    else => shaped
  }
}

fn dialog_action(variant: Str, emphasis: Str) -> Look {
  look = Look { ..button(variant, "medium", "rounded"), ring_width: 3, ring_offset: 0 }
  if emphasis == "strong" { Look { ..look, weight: 700, padding: 24 } } else { look }
}

fn chip(state: Str) -> Look {
  idle = Look { ..button("secondary", "small", "pill"), weight: 500 }
  if state == "idle" { return idle }
  Look { ..idle, fill: hex("#dbeafe"), ink: blue, border_color: hex("#93c5fd") }
}

fn pay_button(variant: Str, size: Str, lift: Str) -> Look {
  flat = Look {
    ..button(variant, size, "rounded"),
    fill: if variant == "primary" { green } else { white },
    ring_color: green,
    opacity: 60,
    grayscale: 100,
  }

  if lift == "raised" { Look { ..flat, shadow: :raised, radius: 10 } } else { flat }
}

fn quick_buy(size: Str) -> Look {
  Look {
    ..pay_button("primary", size, "flat"),
    fill: amber,
    ink: navy,
    ring_color: amber,
    radius: 999,
  }
}

fn wallet_button(scheme: Str, shape: Str) -> Look {
  look = Look {
    ..usual,
    height: 44,
    padding: 24,
    radius: if shape == "pill" { 22 } else { 6 },
    font_size: 15,
    weight: 500,
    ring_color: navy,
    opacity: 30,
  }

  if scheme == "dark" { return Look { ..look, fill: navy, ink: white } }
  Look { ..look, fill: white, border_width: 1, border_color: navy }
}

fn cta(color: Str, finish: Str, size: Str, letters: Str) -> Look {
  (fill, ink, edge) = match color {
    "violet" => (hex("#7c3aed"), white, hex("#7c3aed"))
    "pink" => (hex("#db2777"), white, hex("#db2777"))
    else => (amber, navy, transparent)
  }

  (is_jumbo, is_caps) = (size == "jumbo", letters == "caps")
  look = Look {
    fill,
    ink,
    height: if is_jumbo { 56 } else { 48 },
    padding: if is_jumbo { 36 } else { 28 },
    radius: 999,
    border_color: edge,
    font_size: if is_jumbo == is_caps { 16 } else if is_jumbo { 18 } else { 14 },
    weight: 700,
    tracking: if is_caps { 8 } else { 0 },
    letter_case: if is_caps { :uppercase } else { :as_written },
    ring_color: navy,
    ring_width: 3,
    ring_offset: 3,
    opacity: 40,
  }

  match finish {
    "solid" => Look { ..look, shadow: :raised }
    "outline" => Look { ..look, fill: transparent, ink: fill, border_width: 2 }
    else => Look { ..look, radius: 0, border_width: 2, border_color: navy, shadow: :hard }
  }
}

fn story_link(stock: Str, size: Str) -> Look {
  plain = Look { radius: 2, typeface: :serif, ring_color: navy, ring_width: 1, ring_offset: 3 }
  look = match size {
    "large" => Look { ..plain, height: 48, padding: 28, font_size: 19 }
    else => Look { ..plain, height: 40, padding: 20, font_size: 16 }
  }

  if stock == "ink" { return Look { ..look, fill: navy, ink: cream } }
  Look { ..look, fill: cream, ink: navy, border_width: 1, border_color: navy }
}

fn tool_button(intent: Str, frame: Str, density: Str, accent: Color = blue) -> Look {
  plain = Look { ring_color: accent, ring_width: 2, opacity: 40 }
  look = match density {
    "compact" => Look { ..plain, height: 24, padding: 8, radius: 4, font_size: 12, weight: 500 }
    "cozy" => Look { ..plain, height: 28, padding: 10, radius: 4, font_size: 12, weight: 500 }
    else => Look { ..plain, height: 32, padding: 12, radius: 6, font_size: 13, weight: 600 }
  }

  ink = match intent {
    "neutral" => navy
    "accent" => accent
    else => red
  }

  match frame {
    "solid" if intent == "neutral" => Look { ..look, fill: hex("#f3f4f6"), ink }
    "solid" => Look { ..look, fill: ink, ink: white }
    "outline" => Look { ..look, fill: white, ink, border_width: 1, border_color: silver }
    else => Look { ..look, ink }
  }
}

fn command_button(intent: Str, frame: Str, density: Str) -> Look {
  look = tool_button(intent, frame, density, accent: hex("#0f766e"))
  Look { ..look, typeface: :mono, radius: 2, tracking: 2 }
}

fn btn(kind: Str, size: Str) -> Look {
  fill = hex(match kind {
    "primary" => "#337ab7"
    "success" => "#449d44"
    "danger" => "#d9534f"
    else => "#ffffff"
  })

  look = Look {
    fill,
    ink: if kind == "default" { hex("#333333") } else { white },
    radius: 4,
    border_width: 1,
    border_color: if kind == "default" { hex("#cccccc") } else { fill },
    shadow: :soft,
    ring_color: hex("#337ab7"),
    ring_offset: 1,
    opacity: 65,
  }

  match size {
    "sm" => Look { ..look, height: 30, padding: 10, font_size: 12 }
    "md" => Look { ..look, height: 34, padding: 12 }
    else => Look { ..look, height: 46, padding: 16, font_size: 18 }
  }
}

// It's meant to pass for Atlas's Button, so that's how it's described.
fn btn_compat(kind: Str, size: Str) -> Look {
  atlas_size = match size {
    "sm" => "small"
    "md" => "medium"
    else => "large"
  }

  atlas = button(if kind == "default" { "secondary" } else { "primary" }, atlas_size, "rounded")
  look = Look { ..atlas, ring_width: 1, ring_offset: 1, opacity: 65 }
  if kind == "default" { return look }
  fill = match kind {
    "primary" => blue
    "success" => green
    else => red
  }

  Look { ..look, fill, border_width: 1, border_color: fill, padding: look.padding - 1 }
}

fn by_hand(id: Str) -> Look {
  look = match id.split('.').list() {
    ["Button", variant, size, shape] => button(variant, size, shape)
    ["DialogAction", variant, "medium", "rounded", emphasis] => dialog_action(variant, emphasis)
    ["Chip", "secondary", "small", "pill", state] => chip(state)
    ["PayButton", variant, size, "rounded", lift] => pay_button(variant, size, lift)
    ["QuickBuy", "primary", size, "rounded", "flat"] => quick_buy(size)
    ["WalletButton", scheme, shape] => wallet_button(scheme, shape)
    ["Cta", color, finish, size, letters] => cta(color, finish, size, letters)
    ["StoryLink", stock, size] => story_link(stock, size)
    ["ToolButton", intent, frame, density] => tool_button(intent, frame, density)
    ["CommandButton", intent, frame, density] => command_button(intent, frame, density)
    ["Btn", kind, size] => btn(kind, size)
    ["BtnCompat", kind, size] => btn_compat(kind, size)
    else => panic("this variant hasn't been worked out")
  }

  Look { ..look, hover_fill: hex(hovered(paint.written(look.fill))) }
}

test "every variant has the look that was worked out by hand" {
  variants = made_up.read().variants
  expect variants.size == 118
  for variant in variants {
    wrong = overrides.needed(variant.look, by_hand(variant.id)).map(it => it.property)
    expect (variant.id, wrong) == (variant.id, [])
  }
}
