// A small font of capitals and signs, for the frames' captions. Accents are left off, and a
// character that it doesn't have is drawn as a question mark.
import shading { Rgb }
import text_search
import ./canvas { Area, Canvas }

// Each dot of a glyph is a square of this many pixels.
const dot = 2
pub const advance = 6 * dot
pub const height = 7 * dot

// Seven rows of five dots, from the top down.
table glyph(symbol: Char) -> Str {
  'a'  => ".###. #...# #...# ##### #...# #...# #...#"
  'b'  => "####. #...# #...# ####. #...# #...# ####."
  'c'  => ".###. #...# #.... #.... #.... #...# .###."
  'd'  => "####. #...# #...# #...# #...# #...# ####."
  'e'  => "##### #.... #.... ####. #.... #.... #####"
  'f'  => "##### #.... #.... ####. #.... #.... #...."
  'g'  => ".###. #...# #.... #.### #...# #...# .###."
  'h'  => "#...# #...# #...# ##### #...# #...# #...#"
  'i'  => ".###. ..#.. ..#.. ..#.. ..#.. ..#.. .###."
  'j'  => "....# ....# ....# ....# #...# #...# .###."
  'k'  => "#...# #..#. #.#.. ##... #.#.. #..#. #...#"
  'l'  => "#.... #.... #.... #.... #.... #.... #####"
  'm'  => "#...# ##.## #.#.# #.#.# #...# #...# #...#"
  'n'  => "#...# ##..# ##..# #.#.# #..## #..## #...#"
  'o'  => ".###. #...# #...# #...# #...# #...# .###."
  'p'  => "####. #...# #...# ####. #.... #.... #...."
  'q'  => ".###. #...# #...# #...# #.#.# #..#. .##.#"
  'r'  => "####. #...# #...# ####. #.#.. #..#. #...#"
  's'  => ".#### #.... #.... .###. ....# ....# ####."
  't'  => "##### ..#.. ..#.. ..#.. ..#.. ..#.. ..#.."
  'u'  => "#...# #...# #...# #...# #...# #...# .###."
  'v'  => "#...# #...# #...# #...# .#.#. .#.#. ..#.."
  'w'  => "#...# #...# #...# #.#.# #.#.# ##.## #...#"
  'x'  => "#...# #...# .#.#. ..#.. .#.#. #...# #...#"
  'y'  => "#...# #...# .#.#. ..#.. ..#.. ..#.. ..#.."
  'z'  => "##### ....# ...#. ..#.. .#... #.... #####"
  '0'  => ".###. #...# #..## #.#.# ##..# #...# .###."
  '1'  => "..#.. .##.. ..#.. ..#.. ..#.. ..#.. .###."
  '2'  => ".###. #...# ....# ...#. ..#.. .#... #####"
  '3'  => "####. ....# ....# .###. ....# ....# ####."
  '4'  => "...#. ..##. .#.#. #..#. ##### ...#. ...#."
  '5'  => "##### #.... ####. ....# ....# #...# .###."
  '6'  => ".###. #.... #.... ####. #...# #...# .###."
  '7'  => "##### ....# ...#. ..#.. ..#.. ..#.. ..#.."
  '8'  => ".###. #...# #...# .###. #...# #...# .###."
  '9'  => ".###. #...# #...# .#### ....# ....# .###."
  ' '  => "..... ..... ..... ..... ..... ..... ....."
  '.'  => "..... ..... ..... ..... ..... ..... ..#.."
  ','  => "..... ..... ..... ..... ..... ..#.. .#..."
  ':'  => "..... ..... ..#.. ..... ..... ..#.. ....."
  '-'  => "..... ..... ..... .###. ..... ..... ....."
  '\'' => "..#.. ..#.. ..... ..... ..... ..... ....."
  '!'  => "..#.. ..#.. ..#.. ..#.. ..#.. ..... ..#.."
  '%'  => "##... ##..# ...#. ..#.. .#... #..## ...##"
  '('  => "...#. ..#.. .#... .#... .#... ..#.. ...#."
  ')'  => ".#... ..#.. ...#. ...#. ...#. ..#.. .#..."
  '/'  => "....# ....# ...#. ..#.. .#... #.... #...."
  '&'  => ".##.. #..#. #.#.. .#... #.#.# #..#. .##.#"
  '"'  => ".#.#. .#.#. ..... ..... ..... ..... ....."
  '#'  => ".#.#. .#.#. ##### .#.#. ##### .#.#. .#.#."
  '$'  => "..#.. .#### #.#.. .###. ..#.# ####. ..#.."
  '*'  => "..... ..#.. #.#.# .###. #.#.# ..#.. ....."
  '+'  => "..... ..#.. ..#.. ##### ..#.. ..#.. ....."
  ';'  => "..... ..... ..#.. ..... ..... ..#.. .#..."
  '<'  => "...#. ..#.. .#... #.... .#... ..#.. ...#."
  '='  => "..... ..... ##### ..... ##### ..... ....."
  '>'  => ".#... ..#.. ...#. ....# ...#. ..#.. .#..."
  '@'  => ".###. #...# #.### #.#.# #.### #.... .###."
  '['  => ".###. .#... .#... .#... .#... .#... .###."
  '\\' => "#.... #.... .#... ..#.. ...#. ....# ....#"
  ']'  => ".###. ...#. ...#. ...#. ...#. ...#. .###."
  '^'  => "..#.. .#.#. #...# ..... ..... ..... ....."
  '_'  => "..... ..... ..... ..... ..... ..... #####"
  '`'  => ".#... ..#.. ..... ..... ..... ..... ....."
  '{'  => "...## ..#.. ..#.. .#... ..#.. ..#.. ...##"
  '|'  => "..#.. ..#.. ..#.. ..#.. ..#.. ..#.. ..#.."
  '}'  => "##... ..#.. ..#.. ...#. ..#.. ..#.. ##..."
  '~'  => "..... ..... .#... #.#.# ...#. ..... ....."
  '£'  => "..##. .#..# .#... ####. .#... .#... #####"
  '€'  => "..### .#... ####. .#... ####. .#... ..###"
  '°'  => ".##.. #..#. #..#. .##.. ..... ..... ....."
  else => ".###. #...# ....# ...#. ..#.. ..... ..#.."
}

// `fold` makes the other curly quotes and long dashes plain.
table plain(symbol: Char) -> Char {
  '\u{201a}' or '\u{201b}' => '\''
  '\u{201f}'               => '"'
  '\u{2015}'               => '-'
  else                     => symbol
}

fn symbols(text: Str) -> List<Char> { text_search.fold(text).char_list().map(plain) }

pub fn width(text: Str) -> Int { symbols(text).size * advance }

// Text that's wider than the area ends early, with two dots.
pub fn draw(edit canvas: Canvas, text: Str, area: Area, paint: Rgb) {
  var shown = symbols(text)
  room = area.width / advance
  if shown.size > room {
    shown.truncate(max(room - 2, 0))
    shown.extend(['.', '.'])
  }

  for position, symbol in shown {
    for index, mark in glyph(symbol).bytes {
      if mark != '#' { continue }
      x = area.x + position * advance + index % 6 * dot
      canvas.fill(Area { x, y: area.y + index / 6 * dot, width: dot, height: dot }, paint)
    }
  }
}
