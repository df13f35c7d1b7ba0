// The page's name, bent out of neon tubes so that it needs no font.

// Each letter is 40 high.
table letter(char: Char) -> (Str, Int) {
  'A'  => ("M0 40V12a12 12 0 0 1 24 0V40M0 25H24", 24)
  'E'  => ("M20 0H7Q0 0 0 7V33Q0 40 7 40H20M0 20H15", 20)
  'F'  => ("M20 0H7Q0 0 0 7V40M0 20H15", 19)
  'H'  => ("M0 0V40M23 0V40M0 20H23", 25)
  'I'  => ("M0 0V40", 0)
  'L'  => ("M0 0V33Q0 40 7 40H19", 19)
  'O'  => ("M0 13a13 13 0 0 1 26 0V27a13 13 0 0 1 -26 0Z", 26)
  'T'  => ("M0 0H24M12 0V40", 23)
  else => ("", 8)
}

const letter_gap = 11

view Word(text: Str) {
  for i, byte in text.bytes key i {
    x = text.bytes[..i].sum(earlier => letter(Char(earlier)).1 + letter_gap)
    <path d={letter(Char(byte)).0} transform="translate({x} 0) skewX(-8)"/>
  }
}

pub view Title() {
  <h1 aria-label="A Little to the Left">
    <svg viewBox="-10 -5 230 50" aria-hidden="true"><Word text="A LITTLE"/></svg>
    <svg viewBox="-10 -5 198 50" aria-hidden="true"><Word text="TO THE"/></svg>
    <svg viewBox="-10 -5 230 50" aria-hidden="true">
      <Word text="LEFT"/>
      <path class="arrow" d="M210 20H134M151 4L134 20L149 36"/>
    </svg>
  </h1>
}
