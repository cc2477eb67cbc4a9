fn counted(written: Str, parent_elements: Int) -> Int { read(written, parent_elements).elements }

test counted {
  "", 0                             => 1
  ".a>b + c~d", 0                   => 4
  ".a:is(b c, d):nth-child(n+2)", 0 => 1
  ".a b c, .a b,", 0                => 2
  "&:hover", 0                      => 1
  "& svg", 0                        => 2
  "> svg", 0                        => 2
  "&:hover", 2                      => 2
  ":hover", 2                       => 3
  ".dark &", 2                      => 3
  "& + &", 1                        => 2
  `[href="a&b"]`, 1                 => 2
}
