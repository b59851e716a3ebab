// A program that uses the package. It plays the part of the book's maker, and then of its reader.

import cli
import error
import io
import picturebook { Book, SampleRate, samples_per_block }
import ./animals { Button, button_count }
import ./voice

// Makes the chip for a picture book of two hundred animal calls, and plays it.
type Command =
  | list  // name the animal behind each button
  | make(chip: cli.File, bytes: Size?)  // save the calls' image, packed if given the chip's size
  | press(chip: cli.File, button: Button, wav: cli.File)  // play a button into a WAV file

Command is cli.Cli

fn main() -> u8 {
  command = cli.read<Command>("demo") catch e { return cli.report(e) }
  match command {
    :list => for button in 0..button_count { Console.print("{button} {animals.name_of(button)}") }
    :make(chip, bytes) => make(chip.path(), bytes)
    :press(chip, button, wav) => press(chip.path(), button, wav.path())
  }

  0
}

fn make(chip: Path, chip_size: Size?) {
  calls = List.filled_by(button_count, button => animals.call_of(button))
  image = match chip_size {
    some(size) => picturebook.encode_packed_book(voice.sample_rate, calls, size)
    none => picturebook.encode_book(voice.sample_rate, calls)
  }

  io.save(chip, image)

  samples = calls.sum(call => call.size)
  percent = 100.0 * F64(image.size) / F64(2 * samples)
  Console.print("{calls.size} calls, {samples.with_commas()} samples")
  Console.print("{image.size.with_commas()} bytes, {percent.to_fixed(1)}% of their size")
}

fn press(chip: Path, button: Button, wav: Path) {
  image = io.read(chip)
  book = Book.open(image)
  call = book.call(button) else fail error.other("this book has only {book.call_count} calls")

  // A real book needs only this one buffer, and sends it to its speaker after each block.
  var buffer = [i16(0); samples_per_block], speaker = List<i16>()
  for number in 0..call.block_count() {
    count = call.decode_block(number, edit buffer)
    speaker.extend(buffer[..count])
  }

  io.save(wav, wav_file(book.sample_rate, speaker))
}

fn wav_file(sample_rate: SampleRate, samples: [i16]) -> List<u8> {
  file_size =
    u32.of(36 + 2 * samples.size) else fail error.other("the call is too long for a WAV file")
  bytes_per_second =
    u32.of(2 * Int(sample_rate)) else fail error.other("the rate is too high for a WAV file")

  var file = concat(["RIFF", file_size.le_bytes(), "WAVEfmt "])
  file.put_le32(16)  // The size of the format's description.
  file.put_le16(1)   // Uncompressed.
  file.put_le16(1)   // One channel.
  file.put_le32(sample_rate)
  file.put_le32(bytes_per_second)
  file.put_le16(2)   // Bytes per sample.
  file.put_le16(16)  // Bits per sample.
  file.extend("data")
  file.put_le32(u32(2 * samples.size))
  for sample in samples { file.put_le16(u16.wrap(sample)) }
  file
}
