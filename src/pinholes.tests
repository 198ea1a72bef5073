import ./pictures { Picture, SmallSide, parse_labels }

// An o is a bare pixel that has to be filled, and a dot is one that has to stay bare.
fn expect_fills(drawing: Str) {
  picture = Picture.parse(drawing.replace("o", "."))
  expect fill(picture.grid, picture.pixels) == Picture.parse(drawing).pixels
}

test "nine pixels are a pinhole and ten aren't, whatever their shape" {
  expect_fills("""
    ##########################
    #ooo#...##ooooooooo###o#o#
    #ooo#....#############o#o#
    #ooo#...##..........#oooo#
    #####################o####
    ##########################
    """)
}

test "a patch that reaches any of the four edges is no pinhole" {
  expect_fills("""
    ###.###
    #o#.#o#
    #######
    ..###..
    #######
    #o#.#o#
    ###.###
    """)
}

test "bare pixels aren't joined by their corners, and a pinhole may have an island" {
  expect_fills("""
    .##############
    #ooo#######ooo#
    #ooo#######o#o#
    ####ooo####ooo#
    ####ooo########
    #######.#######
    """)
}

test "the pinholes are those of the plain model" (width: SmallSide, height: SmallSide, seed: u32) {
  for picture in [Picture.noise(width, height, seed), Picture.heap(seed).with_glints(seed)] {
    expect fill(picture.grid, picture.pixels) == picture.with_pinholes_filled().pixels
  }
}

test "a region that began in a pinhole moves down the order, and one that lay in it is dropped" {
  picture = Picture.parse("""
    #####
    #..##
    #####
    """)
  var labels = parse_labels("""
    11111
    12344
    52244
    """)
  expect reopen(picture.pixels, 5, edit labels) == [1, 4, 5, 2]
  expect labels == parse_labels("""
    11111
    1..22
    34422
    """)
}
