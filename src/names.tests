test "names are the same just if they differ only in case, spaces or invisible characters" {
  gap = each(
    " ",
    "\t",
    "\n",
    "\u{0}",
    "\u{A0}",
    "\u{AD}",
    "\u{34F}",
    "\u{200D}",
    "\u{202E}",
    "\u{2800}",
    "\u{3000}",
    "\u{3164}",
    "\u{FE0F}",
    "\u{FEFF}",
    "\u{FFF9}",
    "\u{E0041}",
  )
  expect key("{gap}REN{gap}E{gap}\u{301}{gap}") == key("René")
  expect not is_visible("{gap} {gap}") and is_visible("{gap}.")
  expect key("Straße") == key("STRASSE") and key("İpek Işık") == key("ipek IŞIK")
  expect key(each("René", "Re-ne", "Rene 2", "Rene.", "Ren")) != key("Rene")
}
