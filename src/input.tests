import system { FakeDisk, FakeStdin }

with Stdin = FakeStdin.new([]), Fs, Disk, FileInfo, FileControl = FakeDisk.new()

fn text_of(passage: Passage) -> List<u8> { copy passage.bytes[passage.start..passage.end] }

fn baseline_of(input: Input) -> Baseline {
  var baseline = Baseline.new()
  for number in 0..input.block_count() { baseline.add(input.block(number).pages, input.source) }
  baseline
}

test "the blocks have each line once, and any of them can be read again" (
  lengths: List<u8>,
  ends_with_break: Bool,
  is_file: Bool,
) {
  whole = lengths.map(length => "x".repeat(Int(length) * Int(length) / 100 + 1) + "\n").join("")
  text = if ends_with_break { whole[..] } else { whole.trim_suffix("\n") }
  io.save("trace", text)
  file = io.open("trace")
  kept: [u8]? = if is_file { none } else { text.bytes }
  input = Input { source: Source.of_file(file), kept, size: text.size, block_bytes: 64 }
  blocks = List.filled_by(input.block_count(), number => input.block(Size(number)))
  unbroken = text.cut_last('\n').1 else text
  expect blocks.flat_map(block => text_of(block.passage)) == text.trim_suffix(unbroken).bytes
  expect blocks.sum(block => block.cut_bytes) == unbroken.size

  baseline = baseline_of(input)
  var offset: Size = 0
  for block in blocks {
    lines = text_of(block.passage)
    expect lines.is_empty() or lines.last() == '\n'
    expect text_of(input.read_again(offset, offset + lines.size, baseline)) == lines
    offset += lines.size
  }

  var passed = List<Text>()
  input.each_line(each(Baseline.new(), baseline), line => passed.push(line.utf8_lossy()))
  expect passed.join("") == text
  expect passed.map(line => "{line.trim_suffix("\n")}") == whole.lines().map(line => "{line}")

  var streamed = List<Text>()
  each_stream_line(io.reader("trace"), line => streamed.push(line.utf8_lossy()))
  expect streamed == passed
}

test "a read fails if its own part of the file has changed or is gone" {
  text = "c0 load 0x8 0x0\n".repeat(10)
  io.save("trace", text)
  file = io.open_to_write("trace")
  input = Input { source: Source.of_file(file), size: text.size, block_bytes: 64 }
  baseline = baseline_of(input)

  file.add("c0 fence\n")
  expect text_of(input.read_again(0, text.size, baseline)) == text.bytes
  expect text_of(input.block_again(1, baseline)) == text[64..128].bytes
  at = each(0..text.size)
  file.write_at(at, "9")
  expect input.read_again(0, text.size, baseline) fails io.Error { reason: :changed, .. }
  expect input.block_again(Size(at / 64), baseline) fails io.Error { reason: :changed, .. }

  file.resize(100)
  expect input.block(1) fails io.Error { reason: :changed, .. }
}

test "a patch is read in place of the text, and leaves the checksums as they were" {
  text = "c0 load 0x8 0x0\n".repeat(10)
  io.save("trace", text)
  file = io.open("trace")
  plain = Input { source: Source.of_file(file), size: text.size, block_bytes: 64 }
  patches = [
    Patch { offset: 48, text: copy "a fence\nb load 0x8 0x000000000\n\n".bytes },
    Patch { offset: 144, text: copy "b fence\nc fence\n".bytes },
  ]
  input = Input { ..plain, patches }
  expected = concat([text[..48], patches[0].text, text[80..144], patches[1].text])
  blocks = [0, 1, 2].map(number => input.block(Size(number)))
  baseline = baseline_of(input)
  expect blocks.flat_map(block => text_of(block.passage)) == expected
  expect text_of(input.read_again(0, text.size, baseline)) == expected
  expect baseline == baseline_of(plain)
}
