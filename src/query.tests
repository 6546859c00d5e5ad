fn matches(option: Str, cell: Str) -> Bool { Filter(:only, option).matches(cell) }

test matches {
  "item=Rye", " Rye\u{a0}"       => true
  "item= Rye ", "Rye"            => true
  "item=Rye", "rye"              => false
  "item=Rye", "Rye bun"          => false
  "item=", " "                   => true
  "item=", "Rye"                 => false
  "item=Rye*", "Rye"             => true
  "item=Rye* ", " Rye bun"       => true
  "item=Rye*", "Dark Rye"        => false
  "item=Total *", "Total North"  => true
  "item=Total *", "Totally nuts" => false
  "item=*", ""                   => true
  "item=*e", "Rye"               => false
  "item=R**", "Rye"              => false
  "item=R**", "R*e"              => true
}

test "a filter splits at its first =" {
  expect Filter(:skip, " a = b=c ") == Filter { kind: :skip, heading: "a", value: "b=c" }
}
