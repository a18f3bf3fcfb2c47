fn drawn(text: Str) -> List<u8> {
  var canvas = Canvas(5 * advance, height, shading.black)
  draw(edit canvas, text, Area { x: 0, y: 0, width: 5 * advance, height }, shading.white)
  canvas.to_ppm()
}

test "every glyph has seven rows of five dots" (symbol: Char) {
  expect glyph(symbol).words().list().map(row => row.size) == [5, 5, 5, 5, 5, 5, 5]
}

test "no two letters or digits look alike" {
  alphabet = "abcdefghijklmnopqrstuvwxyz0123456789?".char_list()
  expect Set.of(alphabet.map(symbol => drawn("{symbol}"))).size == alphabet.size
}

test "case and accents are dropped, and long text is cut short" {
  expect drawn("Café") == drawn("CAFE")
  expect drawn("氷") == drawn("?")
  expect drawn("Starfish") == drawn("Sta..") and drawn("Stars") != drawn("Sta..")
}

fn rows_of(text: Str) -> List<Text> {
  var rows: List<Text> = List.filled(7, "")
  for symbol in text.chars {
    pixels = drawn("{symbol}").last_items(3 * 5 * advance * height).chunks(3).map(pixel => pixel[0])
    for y, edit row in rows {
      for x in 0..6 {
        row.add(if pixels[(y * 5 * advance + x) * dot] > 0 { "#" } else { " " })
      }
    }
  }

  rows.map(row => copy row.trim_end())
}

// The tests that read frames learn their letters from this font, so they'd miss a swap in it.
test "the digits look like digits" {
  expect rows_of("0123456789%") == [
    " ###    #    ###  ####     #  #####  ###  #####  ###   ###  ##",
    "#   #  ##   #   #     #   ##  #     #         # #   # #   # ##  #",
    "#  ##   #       #     #  # #  ####  #        #  #   # #   #    #",
    "# # #   #      #   ###  #  #      # ####    #    ###   ####   #",
    "##  #   #     #       # #####     # #   #   #   #   #     #  #",
    "#   #   #    #        #    #  #   # #   #   #   #   #     # #  ##",
    " ###   ###  ##### ####     #   ###   ###    #    ###   ###     ##",
  ]
}

test "the signs look like themselves" {
  expect rows_of("\"#$*+;<=>@[\\]") == [
    " # #   # #    #                        #         #     ###   ###  #      ###",
    " # #   # #   ####   #     #           #           #   #   #  #    #        #",
    "      ##### # #   # # #   #     #    #    #####    #  # ###  #     #       #",
    "       # #   ###   ###  #####       #               # # # #  #      #      #",
    "      #####   # # # # #   #          #    #####    #  # ###  #       #     #",
    "       # #  ####    #     #     #     #           #   #      #        #    #",
    "       # #    #                #       #         #     ###   ###      #  ###",
  ]
  expect rows_of("^_`\{|}~£€°") == [
    "  #          #       ##   #   ##            ##    ###  ##",
    " # #          #     #     #     #          #  #  #    #  #",
    "#   #               #     #     #    #     #    ####  #  #",
    "                   #      #      #  # # # ####   #     ##",
    "                    #     #     #      #   #    ####",
    "                    #     #     #          #     #",
    "      #####          ##   #   ##          #####   ###",
  ]
}
