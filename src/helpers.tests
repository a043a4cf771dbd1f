// What the tests of several modules share.
import system { FakeDisk }
import ./days { Day }
import ./gtfs
import ./network { DirectionId, Network, PlaceId }

// A day in 2027, which began on a Friday.
pub fn on(day: Int, month: Int) -> Day { days.of(2027, month, day) else panic("that's a date") }

const sample_files = embed "../sample/"

// A disk that has the sample feed in the folder "sample".
pub fn sample_disk() -> FakeDisk {
  var disk = FakeDisk.new()
  for (name, contents) in sample_files { disk.files["sample/{name}"] = copy contents }
  disk
}

pub fn sample() -> Network {
  with Fs, Disk, FileInfo, FileControl = sample_disk() { gtfs.load("sample") }
}

// The sample, with these rows added to its trips and stop times.
pub fn sample_with(trips: Str, stop_times: Str) -> Network {
  var disk = sample_disk()
  disk.files["sample/trips.txt"].extend(trips)
  disk.files["sample/stop_times.txt"].extend(stop_times)
  with Fs, Disk, FileInfo, FileControl = take disk { gtfs.load("sample") }
}

// The sample, with some text replaced in one of its files.
pub fn sample_replacing(file: Str, before: Str, after: Str) -> Network {
  var disk = sample_disk()
  edit contents = disk.files["sample/{file}"]
  contents = contents.replace(before, after)
  with Fs, Disk, FileInfo, FileControl = take disk { gtfs.load("sample") }
}

// The lines of each of the sample's files, for a test to change and give to `made_feed.load`.
pub fn sample_lines() -> Map<Text, List<Text>> {
  var files = Map<Text, List<Text>>()
  for (name, contents) in sample_files {
    files[name] = contents.utf8_lossy().lines().map(line => Text(line))
  }

  files
}

// The first direction of the line that has this number.
pub fn outward(network: Network, number: Str) -> DirectionId {
  line = network.lines.first_where(each => each.number == number) else panic("no line {number}")
  line.directions[0]
}

// The first place that has this name or code.
pub fn place_named(network: Network, name: Str) -> PlaceId {
  at = network.places.find_where(place => place.name == name or place.code == name)
  PlaceId.at(network.places, at else panic("no stop {name}"))
}
