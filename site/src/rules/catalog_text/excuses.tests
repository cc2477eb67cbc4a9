import ./catalog

fn mistake_count(text: Str) -> Int {
  _ = catalog.read(text) catch refusal { return refusal.mistakes.size }
  0
}

// The start of a component that has this mistake and no other.
table start_with(cause: Cause) -> Str {
  :unknown_parent        => "component A extends Gone"
  :stray_word_in_heading => "component A extneds Gone"
  :line_of_no_kind       => "component A\noptoin size s"
  :unread_option         => "component A\noption size"
  :unread_shared_value   => "component A\nshared brand"
}

// Lines that give a component this mistake and no other.
table lines_with(effect: Effect) -> Str {
  :unknown_choice       => "style size=s ink:red"
  :unfitting_uses       => "option tone loud quiet\nuses 1"
  :nothing_permitted    => "option tone loud\nban tone=loud because No."
  :missing_shared_value => "style fill:$brand"
}

test "a cause excuses what its lost names could make, in its component and that one's children" {
  (cause, effect) = (each(Cause.all), each(Effect.all))
  is_excused = match cause {
    :unread_option => effect != :missing_shared_value
    :unread_shared_value => effect == :missing_shared_value
    else => true
  }

  (start, lines) = ("family Kit\n{start_with(cause)}\n", lines_with(effect))
  for between in ["", "component B extends A\n", "component B extends A\ncomponent C extends B\n"] {
    expect mistake_count(start + between + lines) == if is_excused { 1 } else { 2 }
  }

  expect mistake_count("{start}component Unrelated\n{lines}") == 2
}
