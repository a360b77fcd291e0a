// The lines that the wrench's controller writes.
must only panic explicitly

import ./curve { Sample }
import ./limits { Degrees, NewtonMeters }

pub type Event = car(id: Text) | run(bolt: Text) | sample(Sample) | end | comment | unreadable

spec fn spells(words: [Str], event: Event) -> Bool {
  match event {
    :car(id) => words.size == 2 and words[0] == "car" and words[1] == id
    :run(bolt) => words.size == 2 and words[0] == "run" and words[1] == bolt
    :end => words.size == 1 and words[0] == "end"
    :sample(sample) => words.size == 2
      and words[0].to_float() is some(angle)
      and words[1].to_float() is some(torque)
      and Degrees.from_float(angle, :half_even) is some(a)
      and a == sample.angle
      and NewtonMeters.from_float(torque, :half_even) is some(t)
      and t == sample.torque
    :comment | :unreadable => false
  }
}

pub fn parse(line: [u8]) -> Event {
  // Only a blank line or a comment is skipped. Any other is unreadable, unless it has just the
  // words of its event.
  claim (result is :comment)
    == ((line.trim().size == 0 or line.trim()[0] == '#') and not line.has(0))
  claim if result is not :comment | :unreadable {
    line.utf8() is some(text) and spells(text.words().list(), result)
  }

  // Zeros stand where data was lost, so they're never overlooked, wherever they are in a line.
  claim if line.has(0) { result is :unreadable }

  // A printable line that spells an event is never called unreadable.
  claim if result is :unreadable and line.utf8() is some(text) {
    text.chars.any(char => char.is_unsafe_to_print() and not char.is_space())
      or every event: Event { not spells(text.words().list(), event) }
  }

  if is_skipped(line) { return :comment }
  text = line.utf8() else return :unreadable
  if text.chars.any(char => char.is_unsafe_to_print() and not char.is_space()) {
    return :unreadable
  }

  match text.words().list() {
    ["car", id] => :car(id)
    ["run", bolt] => :run(bolt)
    ["end"] => :end
    [angle, torque] => :sample(parse_sample(angle, torque) else return :unreadable)
    else => :unreadable
  }
}

// A comment may be in any encoding, so only zeros show that it's damaged.
pub fn is_skipped(line: [u8]) -> Bool {
  (line.trim().is_empty() or line.trim().starts_with("#")) and not line.has(0)
}

fn parse_sample(angle: Str, torque: Str) -> Sample? {
  Sample.rounded(try angle.to_float(), try torque.to_float())
}

expect parse("car WVW123") == :car("WVW123")
expect parse("  run\tA1 \r") == :run("A1")
expect parse("end") == :end
expect parse("-12.5 3.14159") == :sample(Sample { angle: -12.5, torque: 3.14 })
expect parse(each("", " \r", "# shift change")) == :comment

expect parse(each("car", "car A B", "end 1", "1", "1 2 3", "1 nan", "1e9 1", "1 1e7"))
  == :unreadable

expect parse(['#', '4', '5', 0xb0]) == :comment
expect parse(each("car A\x00\x00", "\x00", "# shift\x00")) == :unreadable
expect parse(['c', 'a', 'r', ' ', 0xff]) == :unreadable

test "every sample reads back exactly" (sample: Sample) {
  expect parse("{sample.angle} {sample.torque}") == :sample(sample)
}
