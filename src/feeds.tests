// The way that a test gets a feed. It starts from the sample's files, from generated ones or from
// none, changes them and loads them.
import system { FakeDisk }
import ./gtfs
import ./network { Network }

// The lines of each file, by its name.
pub data Files { lines: Map<Text, List<Text>> = Map() }

const sample_folder = embed "../sample/"

pub fn sample_files() -> Files {
  var files = Files {}
  for (name, contents) in sample_folder { files = files.adding(name, contents.utf8_lossy()) }
  files
}

pub fn sample() -> Network { sample_files().load() }

// Adds a line or several to the end of the file, which is made if it's missing.
pub fn Files.adding(take self, file: Str, rows: Str) -> Files {
  @lines.get_or_insert(file, []).append(rows.lines().map(row => Text(row)))
  self
}

pub fn Files.adding_trips(take self, trips: Str, stop_times: Str) -> Files {
  @adding("trips.txt", trips).adding("stop_times.txt", stop_times)
}

// Replaces the text wherever a line of the file has it.
pub fn Files.replacing(take self, file: Str, before: Str, after: Str) -> Files {
  expect @lines[file].any(row => row.contains(before))
  for edit row in @lines[file] { row = row.replace(before, after) }
  self
}

// Deletes the rows that have one of these ids in their first column.
pub fn Files.without_rows(take self, file: Str, ids: [Str]) -> Files {
  @lines[file].retain(row => not ids.has(row.cut(',').0))
  self
}

pub fn Files.without_file(take self, file: Str) -> Files {
  _ = @lines.swap_remove(file)
  self
}

// Gives the file exactly these contents, in place of any that it had.
pub fn Files.having(take self, file: Str, contents: Str) -> Files {
  @lines[file] = contents.split('\n').map(row => Text(row))
  self
}

// A disk that has these files in the folder "feed".
pub fn Files.disk(self) -> FakeDisk {
  var disk = FakeDisk.new()
  for name, rows in @lines { disk.files["feed/{name}"] = rows.join("\n").into_bytes() }
  disk
}

pub fn Files.load(self) -> Network {
  with Fs, Disk, FileInfo, FileControl = @disk() { gtfs.load("feed") }
}

// A time in seconds, as a feed writes it.
pub fn written(time: Int) -> Text {
  "{time / 3600}:{(time / 60 % 60).zero_pad(2)}:{(time % 60).zero_pad(2)}"
}
