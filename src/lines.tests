import random
import ./samples { passage_of }
import ./trace { Trace }

fn any_of(edit rng: random.Rng, words: Str) -> Text {
  "{rng.choice(words.split('|').list()) else ""}"
}

fn any_number(edit rng: random.Rng) -> Text {
  number = (u64(rng.below(1 << 32)) *% 0x9e37_79b9_7f4a_7c15) >> rng.below(64)
  match rng.below(12) {
    0 => "{number}"
    1 => "0x{number.hex(rng.below(20))}"
    2 => "0{any_of(edit rng, "x|X")}{number.hex(1).upper_ascii()}"
    else => "0x{number.hex(1)}"
  }
}

fn any_line(edit rng: random.Rng) -> Text {
  core = any_of(edit rng, "c0|c1|c12|7|core_12|core_123|abcdef")
  numbers = "{any_number(edit rng)} {any_number(edit rng)}"
  line = match rng.below(16) {
    0 => any_of(edit rng, "|# c0 load 0x1 0x2|{core} fence|{core} fence load-load,store-load")
    1..=4 => "order {numbers}"
    5 | 6 => "{core} atomic {numbers} {any_number(edit rng)}"
    else => "{core} {any_of(edit rng, "load|store")} {numbers}"
  }

  match rng.below(24) {
    0 => line.replace(" ", any_of(edit rng, "  |\t|\t "))
    1 => line + any_of(edit rng, "\r| | # 0x1 0x2|#")
    2 => " " + line
    else => line
  }
}

// Checks each row against what trace.stet makes of its line.
fn expect_agreement(passage: Passage, lines: Lines) {
  expect lines.size() == passage.bytes[passage.start..passage.end].count(byte => byte == '\n')
  var style = Style.new()
  for row, op in lines.ops {
    text = passage.bytes[lines.starts[row]..lines.starts[row + 1]]
    expect text.find('\n') == text.size - 1
    var trace = Trace {}
    trace.add_line(text)
    for address in trace.addresses.spellings {
      expect names.parse_number(address) == lines.addresses[row]
      style.add(Style.of_number(address))
    }

    for core in trace.cores.spellings {
      expect lines.core_names.spellings[lines.cores[row] - 1] == core
    }

    value = lines.values[row]
    expect lines.row(row).old_value == (trace.olds.get(0)?.value else 0)
    match op {
      :load | :store | :atomic => {
        expect trace.events[0].kind()?.name == op.name and trace.mentions[0].value == value
      }
      :fence => expect trace.events[0].action is :fence(pairs) and pairs.bits == value
      :drain => expect trace.histories[0].order.map(mention => mention.value) == [value]
      :init => expect trace.histories[0].initial?.value == value
      :blank => expect trace.events.is_empty() and trace.histories.is_empty()
    }

    if lines.value_offsets[row] != 0 {
      expect text[lines.value_offsets[row]..text.size - 1].parse_digits_u64(16) == value
    }
  }

  expect lines.style == style
}

test "lines are read as trace.stet reads them, however they're spelled" (seed: u32) {
  var rng = random.new(seed)
  text = List.filled_by(rng.choice([0, 3, 30, 700]) else 0, _ => any_line(edit rng) + "\n").join("")
  passage = passage_of(text)
  lines = Lines.scan(passage) else panic("they're all lines that it takes")
  expect_agreement(passage, lines)
}

test "a line that's one byte from a usual one is read rightly or not at all" {
  usual = each(
    "c1 load 0x1f 0xa0",
    "c12 store 0xfedcba9876543210 0x123456789abcdef0",
    "order 0x8 0x1",
    "c1 atomic 0x8 0x1 0x2",
  )
  for at in 0..=usual.size {
    for change in ["", " ", "\n", "#", "0", "x", "X", "g", "G", "/", ":", "@", "`", "\0", "é"] {
      for removed in 0..=min(1, usual.size - at) {
        passage = passage_of("{usual}\n{usual[..at]}{change}{usual[at + removed..]}\n")
        if Lines.scan(passage) is some(lines) { expect_agreement(passage, lines) }
      }
    }
  }
}

test "once its form has been seen, a usual line takes the quick way" {
  text = "c0 load 0x8 0x0\norder 0x8 0xFF\n11 store 0x10 0xffffffffffffffff\n"
  lines = Lines.scan(passage_of(text.repeat(2))) else panic("it takes these")
  expect lines.value_offsets == [0, 0, 0, 14, 12, 16]
}

test "lines can be longer than a stride, or empty, and there can be more forms than it keeps" {
  many = List.filled_by(600, core => "c{core} load 0x1 0x2\n").join("").repeat(2)
  passage = passage_of("init 4 5{" ".repeat(40_000)}\n{"\n".repeat(1000)}{many}")
  expect_agreement(passage, Lines.scan(passage) else panic("it takes these"))
}

test "what it doesn't take is left to trace.stet" {
  text = each(
    "c0 load x 1",
    "order 8 1 2",
    "1 fence\n0x1 fence",
    "c0 fence full",
    "c0 fence load-load load-store",
    "c0 load 8",
    "c0 atomic 0x8 0x1",
    "c0 atomic 0x8 0x1 0x2 0x3",
  )
  expect Lines.scan(passage_of("{text}\n")) is none
}

test "only a fence's line keeps a pair, and only an access's has a kind" {
  lines = samples.scanned("a fence store-load; a load 8 4; a store 8 4; order 8 4; init 9 4; #")
  rows = List.filled_by(lines.size(), row => lines.row(Size(row)))
  expect rows.map(line => line.kind()) == [none, :load, :store, none, none, none]
  expect rows.filter(line => line.keeps(:store, :load)) == rows[..1]
  expect not rows[0].keeps(:load, :store)
}
