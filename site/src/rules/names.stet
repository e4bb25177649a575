// Names for the birds.

const names: List<Text> = """
  Pip Tuft Sorrel Bobbin Fitch Juniper Mote Quill Rowan Sprig Tipple Wisp Alder Burr Cinder Dab
  Ember Fleck Gorse Hazel Ivy Jot Kip Lichen Moss Nib Oat Pebble Rime Sedge Thimble Umber Vetch Wick
  Yarrow Acorn Button Clove Dimple Fern Haw Inky Midge Nettle Puff Rush Sloe Tansy
  """.replace("\n", " ")
  .split(' ')
  .list()
  .map(name => "{name}")

// Names come round again, but never while a bird in the flock still has one.
pub fn next(names_given: Size, taken: [Text]) -> Text {
  var index = names_given
  while taken.has(names[index % names.size]) { index += 1 }
  names[index % names.size]
}

expect next(48, ["Pip"]) == "Tuft"
