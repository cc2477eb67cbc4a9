fn counted(written: Str, parent_elements: Int) -> Int {
  read(written, Selector { elements: parent_elements }).elements
}

test counted {
  "", 0                             => 1
  ".a>b + c~d", 0                   => 4
  ".a:is(b c, d):nth-child(n+2)", 0 => 1
  ".a b c, .a b,", 0                => 2
  "&:hover", 0                      => 1
  "& svg", 0                        => 2
  "> svg", 0                        => 2
  "&:hover", 2                      => 2
  ":hover", 2                       => 3
  ".dark &", 2                      => 3
  "& + &", 1                        => 2
  `[href="a&b"]`, 1                 => 2
}

fn states(selector: Str) -> List<State> { read(selector, Selector {}).states() }

test states {
  ".btn &--disabled"                     => [:disabled]
  ".btn:is(.disabled, .off)"             => [:disabled]
  ".btn:where(:not(:disabled)):hover"    => [:hovered]
  ".btn:not(:is(.a, :disabled)):hover"   => [:hovered]
  ".btn:hover:not(:focus-visible)"       => [:hovered]
  ".btn:not(:disabled):active"           => []
  ".btn:not(:enabled)"                   => []
  ".btn:not(:not(:hover))"               => []
  ".btn:not(.primary)"                   => []
  ".btn:not("                            => []
  ".btn:is(:hover, :active)"             => [:hovered]
  ".btn:enabled:hover"                   => [:hovered]
  ".btn:hover, .btn.active"              => [:hovered]
  ".btn:hover:active, .btn.active"       => []
  ":where(.btn svg)"                     => []
  ".bouton-été"                          => [:rest]
  ""                                     => [:rest]
  ".btn, .btn.disabled"                  => [:rest, :disabled]
  ".btn, .btn--disabled"                 => [:disabled]
  ".btn, a.btn:hover"                    => [:rest, :hovered]
  ".é, .é:hover"                         => [:rest, :hovered]
  "été, été:hover"                       => [:rest, :hovered]
  `[type="submit"], [type=submit]:focus` => [:rest, :focused]
  ".hero .cta, .hero:hover .cta"         => [:rest, :hovered]
  ".hero .cta, .hero > .cta:hover"       => [:hovered]
  ".hero .cta, .cta .hero:hover"         => [:hovered]
  ".btn:is(:hover, :focus)"              => [:hovered]
  ":where(.btn, .btn:hover)"             => [:hovered]
  ".btn, .btn:is(:hover, :focus)"        => [:rest, :hovered]
}

fn nested_states(outer: Str, inner: Str) -> List<State> {
  read(inner, read(outer, Selector {})).states()
}

test nested_states {
  ".btn, .btn:hover", "&.wide"         => [:rest, :hovered]
  ".btn, .btn:hover", "&:focus"        => [:hovered, :focused]
  ".btn:focus", "&.wide, &:hover"      => [:hovered, :focused]
  ".btn.active, .btn:hover", "&"       => [:hovered]
  ".btn.active, .btn:hover", "&:focus" => [:hovered, :focused]
  ".btn", "&, &--disabled"             => [:disabled]
  ".hero", "> .cta, & > .cta:hover"    => [:rest, :hovered]
}

test "lists that are nested deeply don't multiply" {
  var selector = Selector {}
  for _ in 0..100 {
    selector = read("&, &:hover, &:focus, &:disabled, &:active", selector)
  }

  expect selector.states() == State.all and selector.members.size == 16
}

test "a selector that's nested absurdly deep is left out" {
  expect states(":is(".repeat(5000) + ":hover").is_empty()
}

test "no jumble of a selector's pieces makes it panic" (picks: List<u8>) {
  scraps = `:|.|&|[|]|(|)|,| |"|\|é|:is(|:not(|hover|disabled`.split('|').list()
  _ = states(picks.map(pick => scraps[Int(pick) % scraps.size]).join(""))
}
