// Names that read the same have to be treated as the same, wherever they're compared.

import random
import system
import unicode
import ./batch
import ./matching
import ./samples { leaf, leaf_module }
import ./standards { ModuleType }

const blanks: List<Text> = [" ", "  ", "\t", "\r", "\u{a0}", "\u{2009}"]
const unseen: List<Text> = ["\u{200b}", "\u{200e}", "\u{ad}", "\u{feff}", "\u{fe0f}", "\u{0}"]

fn sometimes(edit rng: random.Rng, choices: [Text]) -> Text {
  if rng.below(3) == 0 { choices[rng.below(choices.size)] } else { "" }
}

// One of the many ways to write "Blå 7".
pub fn draw_spelling(edit rng: random.Rng) -> Text {
  ring = if rng.below(2) == 0 { "å" } else { "a{sometimes(edit rng, unseen)}\u{30a}" }
  var name = sometimes(edit rng, blanks)
  for part in ["B", "l", ring, blanks[rng.below(blanks.size)], "7", sometimes(edit rng, blanks)] {
    cased = if rng.below(2) == 0 { unicode.upper(part) } else { unicode.lower(part) }
    name.add(sometimes(edit rng, unseen) + cased)
  }

  name
}

fn two_spellings(seed: Int) -> (Text, Text) {
  var rng = random.new(seed)
  first = draw_spelling(edit rng)
  (first, draw_spelling(edit rng))
}

test "an id or a type can't be listed twice by spelling it another way" (seed: Int) {
  (first, second) = two_spellings(seed)
  modules = [leaf_module(first, voltage_v: 1), leaf_module(second)]
  expect batch.grade_all(modules, [leaf]) fails :repeated_id(second)

  types = [ModuleType { ..leaf, name: first }, ModuleType { ..leaf, name: second }]
  expect batch.grade_all([], types) fails :repeated_type(second)
}

test "a module in the pack is recognized in stock, however it's spelled" (seed: Int) {
  (in_pack, in_stock) = two_spellings(seed)
  pack = batch.grade_all([leaf_module("P1"), leaf_module(in_pack)], [leaf])
  passed = batch.grade_all([leaf_module(in_stock)], [leaf])
  failed = batch.grade_all([leaf_module(in_stock, voltage_v: 1)], [leaf])

  expect matching.find_replacements(pack, each(0, 1), passed).rejections.map(each => each.objection)
    == [:already_in_pack]
  expect matching.find_replacements(pack, 0, failed) fails :keeps_unsafe_in_stock(_)
  expect failed.shows_unsafe(pack.modules[1])
  expect matching.find_worst(pack.modules, failed) == 1
}

test "a letter of any alphabet is the same in upper and lower case" {
  for code in 0..0x20000 {
    letter = Char.of(u32(code)) else continue
    if not unicode.is_letter(letter) { continue }
    expect key("{letter}") == key(unicode.lower("{letter}"))

    // I is the capital of i, so it can't stand for the Turkish ı too.
    expect (key("{letter}") == key(unicode.upper("{letter}"))) == (letter != 'ı')
  }
}

test "no byte that couldn't be read is dropped from an id, which would make it another one" {
  for byte in 0x80..=0xff {
    expect key(system.decode_file_name(['H', u8(byte), '1'])) != key("H1")
  }
}

test "ids that can be told apart are different modules" {
  ids: List<Text> = ["Blå 7", "Bla 7", "Blä 7", "BLØ 7", "Blå7", "Blå-7", "Blå 07", "Blå 70"]
  expect batch.grade_all(ids.map(id => leaf_module(id)), [leaf]).modules.size == ids.size
}
