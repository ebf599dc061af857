// The photographer's folder, for tests that have a fake disk and don't run main.
import system { FakeDisk }

with Fs, Disk, FileInfo, FileControl = FakeDisk.new()

pub fn drop(name: Str, contents: [u8]) { Fs.write_file("match/{name}", contents) }
