import ./vocabulary { is_letter }

test "every letter is one column wide, so that padding lines spellings up" {
  for code in 0..0xd800 {
    letter = Char.of(u32(code)) else panic("these are all characters")
    if is_letter(letter) { expect tui.display_width("{letter}") == 1 }
  }
}
