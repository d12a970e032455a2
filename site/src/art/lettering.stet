// The poster's wood type. Each letter is a plain stroke, which is stretched to twice its height.
// That leaves it with the heavy slabs and thin stems of a circus face, and needs no font.

const advance = 46

pub view Lettering(words: Str) {
  <span class="sr-only">{words}</span>
  <svg class="lettering" viewBox="-3 -10 {words.size * advance + 4} 104" aria-hidden="true">
    for at, letter in words.upper_ascii().bytes key at {
      <path d={strokes(letter)} transform="translate({at * advance} 0) scale(1 2)"/>
    }
  </svg>
}

// There are only the letters that the poster uses.
table strokes(letter: u8) -> Str {
  'A'  => "M7 40L15 0H23L31 40M-1 40H16M22 40H39M10 27H28"
  'B'  => "M0 0H20Q32 0 32 10T20 19H9M20 19Q33 19 33 30T20 40H0M9 0V40"
  'D'  => "M0 0H19Q32 0 32 10V30Q32 40 19 40H0M9 0V40"
  'E'  => "M0 0H32V11M0 40H32V29M9 0V40M9 20H23"
  'F'  => "M0 0H33V11M0 40H22M9 0V40M9 21H25"
  'G'  => "M31 13V9Q31 0 19 0T6 9V31Q6 40 19 40T31 31V22M19 22H39"
  'H'  => "M-1 0H16M22 0H39M-1 40H16M22 40H39M7.5 0V40M30.5 0V40M8 20H30"
  'I'  => "M3 0H35M3 40H35M19 0V40"
  'K'  => "M-1 0H16M21 0H39M-1 40H16M22 40H40M7.5 0V40M31 0L9 24M18 16L31 40"
  'M'  => "M-4 0H12M26 0H42M-4 40H12M26 40H42M3 0V40M35 0V40M9 0L19 22M29 0L19 22"
  'N'  => "M-1 0H14M22 0H39M-1 40H16M7.5 0V40M30.5 0V44.5M9 0L30 42"
  'O'  => "M6 9Q6 0 19 0T32 9V31Q32 40 19 40T6 31Z"
  'P'  => "M0 0H20Q33 0 33 11T20 23H9M9 0V40M0 40H22"
  'R'  => "M-1 0H19Q31 0 31 10T19 20H8M18 20Q30 20 30 29V40H40M7.5 0V40M-1 40H18"
  'S'  => "M32 12V8Q32 0 19 0T6 9Q6 16 19 20T32 31Q32 40 19 40T6 32V28"
  'T'  => "M4 13V0H34V13M19 0V40M7 40H31"
  'U'  => "M-1 0H16M22 0H39M7.5 0V31Q7.5 40 19 40T30.5 31V0"
  'Y'  => "M-1 0H16M22 0H39M7 0L19 23L31 0M19 22V40M7 40H31"
  '0'  => "M6 12Q6 0 19 0T32 12V28Q32 40 19 40T6 28Z"
  '1'  => "M6 6L21 1M20 -4.5V40M5 40H34"
  '2'  => "M6 13V9Q6 0 19 0T32 9Q32 16 19 23T6 36V40H37"
  '3'  => "M6 11V8Q6 0 19 0T31 10T15 19Q32 19 32 30T19 40T6 32V28"
  '4'  => "M17 -4L6 27H39M28 6V40M17 40H38"
  '5'  => "M35 0H8V17H19Q32 17 32 28T19 40T6 32V29"
  '6'  => "M32 9Q32 0 19 0T6 10V30Q6 40 19 40T32 29T19 19H6"
  '7'  => "M5 11V0H32Q16 22 16 44.5"
  '8'  => "M19 19Q7 19 7 9T19 0T31 9T19 19Q6 19 6 30T19 40T32 30T19 19"
  '9'  => "M6 31Q6 40 19 40T32 30V10Q32 0 19 0T6 11T19 21H32"
  else => ""
}
