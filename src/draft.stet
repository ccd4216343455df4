// A file that's only ever added to. Restoring writes and rereads its output through this module
// alone, and the claims here tie what the proofs call "the bytes written" to the real calls.
import system { FileId, FsError, OpenFile }
import ./checksum { Checksum }

pub type Draft {
  pub readonly file: FileId,
  pub readonly size: Size = 0,
  pub readonly checksum: Checksum = Checksum.new(),

  // All that has been written, and whether the disk has ever given back anything else.
  pub readonly bytes: ProofOnly<List<u8>> = proof_only([]),
  pub readonly was_misread: ProofOnly<Bool> = proof_only(false),
}
  claim @size == @bytes.size and @checksum.bytes == @bytes

// `file` has to be empty, and open for both reading and writing.
pub fn Draft.new(file: FileId) -> Draft {
  claim result.file == file and result.bytes.is_empty() and not result.was_misread

  Draft { file }
}

pub fn Draft.add(edit self, bytes: [u8]) {
  require @size + bytes.size <= Size.largest()
  claim before OpenFile.write_at(file, at, data) {
    file == old @file and at == old @size and data == bytes
  }

  claim if succeeds {
    OpenFile.write_at returned _ and @bytes == old @bytes + bytes
  }

  claim @file == old @file and @was_misread == old @was_misread

  @file.write_at(@size, bytes)
  @checksum.add(bytes)
  @size += bytes.size
  @bytes = proof_only(@bytes + bytes)
}

// Fills `into` with the bytes that were written at `at`.
pub fn Draft.reread(edit self, at: Size, edit into: [u8]) {
  require at + into.size <= @size
  claim if succeeds {
    any OpenFile.read(file, from, got) returned count {
      file == @file and from == at and got == into and count == into.size
    }
  }

  claim @was_misread == (old @was_misread or (succeeds and into != @bytes[at..at + into.size]))
  claim @file == old @file and @size == old @size and @bytes == old @bytes

  if @file.read(at, edit into) < into.size { fail FsError.changed }
  @was_misread = proof_only(@was_misread or into != @bytes[at..at + into.size])
}
