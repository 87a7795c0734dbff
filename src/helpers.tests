import io
import ./input { ChunkSize, Input }

// With so few letters, generated text has many repeated and empty lines.
pub table Letter | byte: u8 {
  a              | 'a'
  b              | 'b'
  newline        | '\n'
}

pub fn spell(letters: [Letter]) -> List<u8> { letters.map(letter => letter.byte) }

pub fn input_of(contents: [u8], chunk_size: ChunkSize) -> Input {
  io.save("in", contents, durable: false)
  Input.open("in", '\n', chunk_size)
}
