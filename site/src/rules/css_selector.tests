fn counted(written: Str, parent_elements: Int) -> Int {
  read(written, Selector { elements: parent_elements }).elements
}

test counted {
  "", 0                             => 1
  ".a>b + c~d", 0                   => 4
  ".a:is(b c, d):nth-child(n+2)", 0 => 1
  ".a b c, .a b,", 0                => 2
  "&:hover", 0                      => 1
  "& svg", 0                        => 2
  "> svg", 0                        => 2
  "&:hover", 2                      => 2
  ":hover", 2                       => 3
  ".dark &", 2                      => 3
  "& + &", 1                        => 2
  `[href="a&b"]`, 1                 => 2
}

fn state(selector: Str) -> State? { read(selector, Selector {}).state() }

test state {
  ".btn &--disabled"                   => some(:disabled)
  ".btn:is(.disabled, .off)"           => some(:disabled)
  ".btn:where(:not(:disabled)):hover"  => some(:hovered)
  ".btn:not(:is(.a, :disabled)):hover" => some(:hovered)
  ".btn:hover:not(:focus-visible)"     => some(:hovered)
  ".btn:not(:disabled):active"         => none
  ".btn:not(:enabled)"                 => none
  ".btn:not(:not(:hover))"             => none
  ".btn:not(.primary)"                 => none
  ".btn:not("                          => none
  ".btn:is(:hover, :active)"           => some(:hovered)
  ".btn:enabled:hover"                 => some(:hovered)
  ".btn:hover, .btn.active"            => some(:hovered)
  ".btn:hover:active, .btn.active"     => none
  ":where(.btn svg)"                   => none
  ".bouton-été"                        => some(:rest)
}

test "a selector that's nested absurdly deep is left out" {
  expect state(":is(".repeat(5000) + ":hover") is none
}

test "no jumble of a selector's pieces makes it panic" (picks: List<u8>) {
  scraps = `:|.|&|[|]|(|)|,| |"|\|é|:is(|:not(|hover|disabled`.split('|').list()
  _ = state(picks.map(pick => scraps[Int(pick) % scraps.size]).join(""))
}
