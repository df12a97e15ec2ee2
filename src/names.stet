// The names that people give to cells, routines and slots.
import unicode

// A stored name. It may have invisible characters, so a request's field should be a NewName.
pub type Name = Text where is_name(it), "must be 1 to 100 characters that can be seen, on one line"

pub type NewName = Name where is_visible(it), "can't have a character that can't be seen"

fn is_name(text: Str) -> Bool {
  for char in text.chars {
    if char.is_unsafe_to_print() or char is '\n' | '\t' { return false }
  }

  text.char_count() <= 100 and not unicode.trim(text).is_empty()
}

// An invisible character would keep a name from matching one that looks just the same. A variation
// selector is allowed where it picks the shape of the character before it, as in many surnames.
pub fn is_visible(text: Str) -> Bool {
  var follows_shape = false
  for char in text.chars {
    is_hidden = unicode.is_default_ignorable(char)
    is_selector = char is '\u{fe00}'..='\u{fe0f}' | '\u{e0100}'..='\u{e01ef}'
    if is_hidden and not (is_selector and follows_shape) { return false }
    follows_shape = not is_hidden and not char.is_space()
  }

  true
}

// Two names are the same if their keys are. Teach pendants often write half-width katakana, and
// Japanese keyboards full-width letters, so width is ignored, along with case and outer spaces.
// Computers also convert three of Shift_JIS's characters in two ways, and each pair counts as one.
// Keys are stored, so a change here needs a migration that adds a row to stale_keys.
pub fn key(name: Str) -> Text {
  // NFKC would make each of these full-width marks a space and a mark, and not join it to its kana.
  marked = name.replace("゛", "ﾞ").replace("゜", "ﾟ")
  unicode.name_key(unicode.nfkc(with_numbers_apart(marked)))
    .replace("\u{2212}", "-")
    .replace("\u{301c}", "~")
    .replace("\u{2225}", "\u{2016}")
    .replace("\u{2226}", "\u{2016}\u{338}")  // NFKC makes this of U+2225 and a combining stroke.
}

// Writes a sign such as ② or ½ in plain digits. A tab, which no name has, parts it from any digit
// beside it.
fn with_numbers_apart(name: Str) -> Text {
  var text = "", follows_sign = false
  for char in name.chars {
    if unicode.category(char) is not :decimal_number | :other_number | :other_symbol {
      text.push_char(char)
      continue
    }

    (plain, is_sign) = (unicode.nfkc("{char}"), char is not '0'..='9' | '０'..='９')
    would_join = text.bytes.last() is some('0'..='9') and plain.get(0) is some('0'..='9')
    if would_join and (is_sign or follows_sign) { text.push('\t') }
    text.add(plain)
    follows_sign = is_sign
  }

  text
}

expect key("ﾊﾝﾄﾞ開") == key("ハンド開")
expect key("ＣＬＡＭＰ１　") == key("clamp1")
expect key("弁①") == key("弁1")
expect key("1②") == key(each("①2", "①②")) and key("12") == key("⑫") and key("1②") != key("12")
expect key("ハンド") != key("はんど") and key("ワーク有り") != key("ワーク 有り")
expect key("ハンド開") != key("ハンド閉")
expect key("ハンド") != key("ハント")
expect key("ハンド") == key("ハント゛") and key("ハント゛") != key("ハント ﾞ")
expect key("\u{2015}") != key("\u{2014}") and key("¥") != key("\\") and key("‾") != key("~")
expect key("ワーク") != key("ワ－ク") and key("ﾜｰｸ") == key("ワーク")
expect is_name("原点") and is_name("ワーク　有り") and is_name("点".repeat(100))
expect not is_name(each("", "\u{3000}", "a\nb", "a\rb", "a\u{0}", "点".repeat(101)))

// The characters in each group are one, since computers differ on which a Shift_JIS code means.
test "twins are one character, whatever mark follows them" {
  twins = each("-\u{2212}\u{ff0d}", "~\u{301c}\u{ff5e}", "\u{2016}\u{2225}").char_list()
  for code in 0x20..0x370 {
    next = Char.of(u32(code)) else continue
    for twin in twins {
      expect key("弁{twin}{next}{twin}") == key("弁{twins[0]}{next}{twins[0]}")
    }
  }
}

test "every character is its plain form, and only the twins' forms are the same as a twin" {
  var alike = Map.of(["-", "~", "\u{2016}"], twin => (key(twin), Set<Text>()))
  for code in 0..=0x10ffff {
    char = Char.of(u32(code)) else continue
    (plain, its_key) = (unicode.nfkc("{char}"), key("{char}"))
    expect its_key == key(plain)
    if edit alike.get(its_key) is some(forms) { forms.add(plain) }
  }

  expect alike.values()
    == [Set.of(["-", "\u{2212}"]), Set.of(["~", "\u{301c}"]), Set.of(["\u{2016}", "\u{2225}"])]
}

// This is the table that a teach pendant or an editor converts by, and it isn't Unicode's.
test "a name is the same when its kana are made full-width one at a time" {
  narrow = "｡｢｣､･ｦｧｨｩｪｫｬｭｮｯｰｱｲｳｴｵｶｷｸｹｺｻｼｽｾｿﾀﾁﾂﾃﾄﾅﾆﾇﾈﾉﾊﾋﾌﾍﾎﾏﾐﾑﾒﾓﾔﾕﾖﾗﾘﾙﾚﾛﾜﾝﾞﾟ 1a".char_list()
  wide = (
    "。「」、・ヲァィゥェォャュョッーアイウエオカキクケコサシスセソタチツテト"
      + "ナニヌネノハヒフヘホマミムメモヤユヨラリルレロワン゛゜　１ａ"
  ).char_list()
  var keys = Set<Text>()
  for i, first in narrow {
    for j, second in narrow {
      its_key = key("弁{first}{second}開")
      expect keys.add(its_key)
      for name in ["弁{wide[i]}{wide[j]}開", "弁{first}{wide[j]}開", "弁{wide[i]}{second}開"] {
        expect (name, key(name)) == (name, its_key)
      }
    }
  }
}

// How a person reads a name, as whole numbers and other characters. Only plain digits run together.
fn reading(name: Str) -> List<Text> {
  var parts = List<Text>(), follows_plain = false
  for written in name.chars {
    is_plain = written is '0'..='9' | '０'..='９'
    var may_join = is_plain and follows_plain
    for char in unicode.nfkc("{written}").chars {
      if not (may_join and char.is_digit()) { parts.push("") }
      parts[parts.size - 1].push_char(char)
      may_join = char.is_digit()
    }

    follows_plain = is_plain
  }

  parts
}

test "names with any kind of digit are the same if, and only if, they're read the same" {
  neighbors: List<Text> = ["", "1", "２", "12", "①", "⑫", "²", " 1", "1 ", "1月", "m"]
  var readings = Map<Text, List<Text>>(), keys = Map<List<Text>, Text>()
  for code in 0..=0x10ffff {
    char = Char.of(u32(code)) else continue
    if not unicode.nfkc("{char}").bytes.any(byte => byte.is_digit()) { continue }
    for left in neighbors {
      for right in neighbors {
        name = "弁{left}{char}{right}開"
        expect (name, readings.get_or_insert(key(name), reading(name))) == (name, reading(name))
        expect (name, keys.get_or_insert(reading(name), key(name))) == (name, key(name))
      }
    }
  }
}

test "no character that's written between two digits makes them the same as 1②" {
  parted = key("1②")
  for code in 0..=0x10ffff {
    name = "1{Char.of(u32(code)) else continue}2"
    expect key(name) != parted or not is_name(name)
  }
}

// test/real_size.py fills its largest cells with this one, to try the most work for a copy.
test "no character makes a longer key than U+FDFA" {
  longest = key("\u{fdfa}").size
  for code in 0..=0x10ffff {
    if Char.of(u32(code)) is some(char) { expect key("{char}").size <= longest }
  }
}
